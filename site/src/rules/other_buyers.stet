// What the other buyers do, proved for every sale, every move and any plan of visits.
import ./claims/vocabulary {
  cannot_buy, comes_at, is_in_line, is_insult, new_payments, payments_are_kept, played, second_look,
  stated_sundown, stranger_pays, was_held_at,
}
import ./haggling { Bid }
import ./moves { Move }
import ./passing_time { saying_goodbye, starting_a_move, time_passes }
import ./people { Person }
import ./sale { Sale, started }
import ./things { Thing }
import ./visits { Name, Visit }

// Nothing that the player does changes when a buyer will decide, or on what.
pub proof fn the_plan_is_fixed(sale: Sale, move: Move) {
  claim played(sale, move).visits == sale.visits
}

// A payment stays on the books for good, and the player makes one only by buying.
pub proof fn payments_are_only_added(sale: Sale, move: Move) {
  spec next = played(sale, move)
  claim payments_are_kept(sale, next)
  claim every payment in new_payments(sale, next) {
    payment.payer != :you or (move == :buy(payment.thing) and payment.minute == sale.minute)
  }

  if sale.refusal(move) is none and move != :say_goodbye {
    starting_a_move(sale, move)
    time_passes(sale, move)
    spec start = started(sale, move)
    prove every payment in new_payments(start, next) { payment.payer != :you }
    prove every payment in new_payments(sale, start) {
      move == :buy(payment.thing) and payment.minute == sale.minute
    }

    prove new_payments(sale, next) == new_payments(sale, start) + new_payments(start, next)
  }

  if move == :say_goodbye and sale.refusal(move) is none { saying_goodbye(sale) }
}

// Another buyer pays the price for their own minute and the stories told, with no trust. They buy
// only what they came for, apart from Mrs. Vance's round, and only at a time that the player was
// warned of.
pub proof fn others_pay_their_price(sale: Sale, move: Move) {
  spec next = played(sale, move)
  claim every payment in new_payments(sale, next) {
    payment.payer == :you or payment.coins == stranger_pays(next, payment.thing, payment.minute)
  }

  claim every payment in new_payments(sale, next) {
    if move == :say_goodbye {
      payment.minute == stated_sundown
        and sale.name_on(payment.thing) == Name { buyer: payment.payer, decides: none }
    } else {
      payment.payer == :you
        or (sale.minute < payment.minute <= next.minute
          and ((is_in_line(sale, next, payment.payer, payment.thing)
              and second_look(next.lot(payment.thing)) == payment.minute)
            or next.round.has(payment)
            or comes_at(sale, payment.payer, payment.thing, payment.minute)))
    }
  }

  if sale.refusal(move) is none and move != :say_goodbye {
    starting_a_move(sale, move)
    time_passes(sale, move)
    prove every thing: Thing {
      every person: Person {
        if is_in_line(started(sale, move), next, person, thing) {
          is_in_line(sale, next, person, thing)
        }
      }
    }
  }

  if move == :say_goodbye and sale.refusal(move) is none { saying_goodbye(sale) }
}

// Nobody else buys a thing within its offer's deadline, even during a move that runs past it, and
// whoever is waiting. Only the goodbye gives an offer up, and that's in its last minute.
pub proof fn others_wait_out_an_offer(sale: Sale, move: Move) {
  spec next = played(sale, move)
  claim every payment in new_payments(sale, next) {
    if payment.payer != :you and sale.offer(payment.thing) is some(offer) {
      offer.until < payment.minute or (move == :say_goodbye and offer.until == payment.minute)
    }
  }

  if sale.refusal(move) is none and move != :say_goodbye { starting_a_move(sale, move) }

  if move == :say_goodbye and sale.refusal(move) is none { saying_goodbye(sale) }
}

// Once a buyer's minute has come, their thing is left on the lawn only if it was held for the
// player, is too dear, or costs more than they have.
pub proof fn others_buy_if_they_can(sale: Sale, move: Move, visit: Visit) {
  require sale.visits.has(visit)

  spec next = played(sale, move)
  spec thing = visit.thing
  claim if sale.minute < visit.decides <= next.minute and next.place(thing) == :lawn {
    was_held_at(next, thing, visit.decides) or cannot_buy(next, visit.buyer, thing, visit.decides)
  }
}

// An insult keeps nobody off. Whoever decides during it is turned away only for an earlier offer,
// or because the thing is too dear or costs more than they have.
pub proof fn an_insult_keeps_nobody_off(sale: Sale, bid: Bid, visit: Visit) {
  require sale.visits.has(visit) and is_insult(sale, visit.thing, bid)

  spec thing = visit.thing
  spec next = played(sale, :bid(thing, bid))
  claim if sale.minute < visit.decides <= next.minute and next.place(thing) == :lawn {
    was_held_at(sale, thing, visit.decides) or cannot_buy(next, visit.buyer, thing, visit.decides)
  }

  others_buy_if_they_can(sale, :bid(thing, bid), visit)
  prove next.told == sale.told and next.lot(thing).offer == sale.lot(thing).offer
}

// A name is on an unsold thing, for five minutes after its offer's deadline or for the goodbye. So
// a renewed offer puts it off, and it's gone once the thing is bought or its time has come.
pub proof fn a_name_is_as_stated(sale: Sale, thing: Thing) {
  claim if sale.name_on(thing) is some(name) {
    sale.place(thing) == :lawn
      and not sale.is_over
      and if name.decides is some(minute) {
        second_look(sale.lot(thing)) == minute and sale.minute < minute
      } else {
        sale.offer(thing)?.until == stated_sundown
      }
  }
}

// A name is left only by a buyer who found the thing held, and nobody else's takes its place.
pub proof fn a_name_is_earned(sale: Sale, move: Move, thing: Thing) {
  spec next = played(sale, move)
  claim if next.name_on(thing) is some(name) {
    is_in_line(sale, next, name.buyer, thing)
      and (sale.name_on(thing) is none or sale.name_on(thing)?.buyer == name.buyer)
  }

  if sale.refusal(move) is none and move != :say_goodbye {
    starting_a_move(sale, move)
    time_passes(sale, move)
    prove every person: Person {
      move == :buy(thing)
        or is_in_line(sale, next, person, thing)
          == is_in_line(started(sale, move), next, person, thing)
    }
  }
}

// No hold sends a buyer away for good. While their thing is unsold it keeps a name, until the
// second look has come and has found it too dear or more than they have.
pub proof fn a_name_gets_its_turn(sale: Sale, move: Move, buyer: Person, thing: Thing) {
  spec next = played(sale, move)
  claim if is_in_line(sale, next, buyer, thing)
      and next.place(thing) == :lawn
      and next.name_on(thing) is none {
    second_look(next.lot(thing)) is some(minute) and minute <= next.minute and any first: Person {
      is_in_line(sale, next, first, thing) and cannot_buy(next, first, thing, minute)
    }
  }

  if sale.refusal(move) is none and move != :say_goodbye {
    starting_a_move(sale, move)
    time_passes(sale, move)
    prove every person: Person {
      move == :buy(thing)
        or is_in_line(sale, next, person, thing)
          == is_in_line(started(sale, move), next, person, thing)
    }
  }
}

// At the goodbye, they have their turn before his present or the curb can take the thing.
pub proof fn a_name_comes_before_the_goodbye(sale: Sale, thing: Thing) {
  require sale.refusal(:say_goodbye) is none

  spec next = played(sale, :say_goodbye)
  claim if sale.name_on(thing) is some(name) and next.place(thing) != :home(name.buyer) {
    cannot_buy(next, name.buyer, thing, stated_sundown)
  }

  saying_goodbye(sale)
}
