// What the other buyers do, proved for every sale, every move and any plan of visits.
import ./haggling { Bid }
import ./moves { Move }
import ./passing_time { is_in_line, saying_goodbye, starting_a_move, time_passes }
import ./people { Person }
import ./promises { played }
import ./sale { Sale, started }
import ./terms { is_insult, price_at }
import ./things { Thing }
import ./visits { Name, Visit }

// Nothing that the player does changes when a buyer will decide, or on what.
pub proof fn the_plan_is_fixed(sale: Sale, move: Move) {
  claim played(sale, move).visits == sale.visits
}

// A payment stays on the books for good, and the player makes one only by buying.
pub proof fn payments_are_only_added(sale: Sale, move: Move) {
  spec (before, after) = (sale.ledger.payments, played(sale, move).ledger.payments)
  claim before.size <= after.size and after[..before.size] == before
  claim every payment in after[before.size..] {
    payment.payer != :you or (move == :buy(payment.thing) and payment.minute == sale.minute)
  }

  if sale.refusal(move) is none and move != :say_goodbye {
    starting_a_move(sale, move)
    time_passes(sale, move)
    spec at_start = started(sale, move).ledger.payments
    prove every payment in after[at_start.size..] { payment.payer != :you }
    prove every payment in at_start[before.size..] {
      move == :buy(payment.thing) and payment.minute == sale.minute
    }

    prove after[before.size..] == at_start[before.size..] + after[at_start.size..]
  }

  if move == :say_goodbye and sale.refusal(move) is none { saying_goodbye(sale) }
}

// Whether this buyer's name was on the thing before the move, or they found it held during it.
spec fn was_waiting(sale: Sale, next: Sale, buyer: Person, thing: Thing) -> Bool {
  sale.name_on(thing)?.buyer == buyer or any visit in sale.visits {
    visit.buyer == buyer
      and visit.thing == thing
      and sale.minute < visit.decides <= next.minute
      and next.lot(thing).offer is some(offer)
      and visit.decides <= offer.until
  }
}

// Five minutes after the deadline of his latest offer, unless that's sundown.
spec fn second_look(sale: Sale, thing: Thing) -> Int? {
  offer = try sale.lot(thing).offer
  if offer.until == 6 * 60 { none } else { min(offer.until + 5, 6 * 60) }
}

// Another buyer pays the price for their own minute and the stories told, with no trust. They buy
// only what they came for, apart from Mrs. Vance's round, and only at a time that the player was
// warned of.
pub proof fn others_pay_their_price(sale: Sale, move: Move) {
  spec next = played(sale, move)
  claim every payment in next.ledger.payments[sale.ledger.payments.size..] {
    payment.payer == :you or payment.coins == price_at(payment.thing, payment.minute, 0, next.told)
  }

  claim every payment in next.ledger.payments[sale.ledger.payments.size..] {
    if move == :say_goodbye {
      payment.minute == 6 * 60
        and sale.name_on(payment.thing) == Name { buyer: payment.payer, decides: none }
    } else {
      payment.payer == :you
        or (sale.minute < payment.minute <= next.minute
          and ((was_waiting(sale, next, payment.payer, payment.thing)
              and second_look(next, payment.thing) == payment.minute)
            or next.round.has(payment)
            or any visit in sale.visits {
              visit.buyer == payment.payer
                and visit.thing == payment.thing
                and visit.decides == payment.minute
            }))
    }
  }

  if sale.refusal(move) is none and move != :say_goodbye {
    starting_a_move(sale, move)
    time_passes(sale, move)
    prove every thing: Thing {
      every person: Person {
        if is_in_line(started(sale, move), next.minute, person, thing) {
          was_waiting(sale, next, person, thing)
        }
      }
    }
  }

  if move == :say_goodbye and sale.refusal(move) is none { saying_goodbye(sale) }
}

// Nobody else buys a thing within its offer's deadline, even during a move that runs past it, and
// whoever is waiting. Only the goodbye gives an offer up, and that's in its last minute.
pub proof fn others_wait_out_an_offer(sale: Sale, move: Move) {
  spec next = played(sale, move)
  claim every payment in next.ledger.payments[sale.ledger.payments.size..] {
    if payment.payer != :you and sale.offer(payment.thing) is some(offer) {
      offer.until < payment.minute or (move == :say_goodbye and offer.until == payment.minute)
    }
  }

  if sale.refusal(move) is none and move != :say_goodbye { starting_a_move(sale, move) }

  if move == :say_goodbye and sale.refusal(move) is none { saying_goodbye(sale) }
}

// Once a buyer's minute has come, their thing is left on the lawn only if it was held for the
// player, is too dear, or costs more than they have.
pub proof fn others_buy_if_they_can(sale: Sale, move: Move, visit: Visit) {
  require sale.visits.has(visit)

  spec next = played(sale, move)
  spec thing = visit.thing
  claim if sale.minute < visit.decides <= next.minute and next.place(thing) == :lawn {
    (next.lot(thing).offer is some(offer) and visit.decides <= offer.until)
      or next.is_dear(thing)
      or next.ledger.purse(visit.buyer) < price_at(thing, visit.decides, 0, next.told)
  }
}

// An insult keeps nobody off. Whoever decides during it is turned away only for an earlier offer,
// or because the thing is too dear or costs more than they have.
pub proof fn an_insult_keeps_nobody_off(sale: Sale, bid: Bid, visit: Visit) {
  require sale.visits.has(visit) and is_insult(sale, visit.thing, bid)

  spec thing = visit.thing
  spec next = played(sale, :bid(thing, bid))
  claim if sale.minute < visit.decides <= next.minute and next.place(thing) == :lawn {
    (sale.offer(thing) is some(offer) and visit.decides <= offer.until)
      or sale.is_dear(thing)
      or next.ledger.purse(visit.buyer) < price_at(thing, visit.decides, 0, sale.told)
  }

  others_buy_if_they_can(sale, :bid(thing, bid), visit)
  prove next.told == sale.told and next.lot(thing).offer == sale.lot(thing).offer
}

// A name is on an unsold thing, for five minutes after its offer's deadline or for the goodbye. So
// a renewed offer puts it off, and it's gone once the thing is bought or its time has come.
pub proof fn a_name_is_as_stated(sale: Sale, thing: Thing) {
  claim if sale.name_on(thing) is some(name) {
    sale.place(thing) == :lawn
      and not sale.is_over
      and if name.decides is some(minute) {
        second_look(sale, thing) == minute and sale.minute < minute
      } else {
        sale.offer(thing)?.until == 6 * 60
      }
  }
}

// A name is left only by a buyer who found the thing held, and nobody else's takes its place.
pub proof fn a_name_is_earned(sale: Sale, move: Move, thing: Thing) {
  spec next = played(sale, move)
  claim if next.name_on(thing) is some(name) {
    was_waiting(sale, next, name.buyer, thing)
      and (sale.name_on(thing) is none or sale.name_on(thing)?.buyer == name.buyer)
  }

  if sale.refusal(move) is none and move != :say_goodbye {
    starting_a_move(sale, move)
    time_passes(sale, move)
    prove every person: Person {
      move == :buy(thing)
        or was_waiting(sale, next, person, thing)
          == is_in_line(started(sale, move), next.minute, person, thing)
    }
  }
}

// No hold sends a buyer away for good. While their thing is unsold it keeps a name, until the
// second look has come and has found it too dear or more than they have.
pub proof fn a_name_gets_its_turn(sale: Sale, move: Move, buyer: Person, thing: Thing) {
  spec next = played(sale, move)
  claim if was_waiting(sale, next, buyer, thing)
      and next.place(thing) == :lawn
      and next.name_on(thing) is none {
    second_look(next, thing) is some(minute) and minute <= next.minute and any first: Person {
      was_waiting(sale, next, first, thing)
        and (next.is_dear(thing)
          or next.ledger.purse(first) < price_at(thing, minute, 0, next.told))
    }
  }

  if sale.refusal(move) is none and move != :say_goodbye {
    starting_a_move(sale, move)
    time_passes(sale, move)
    prove every person: Person {
      move == :buy(thing)
        or was_waiting(sale, next, person, thing)
          == is_in_line(started(sale, move), next.minute, person, thing)
    }
  }
}

// At the goodbye, they have their turn before his present or the curb can take the thing.
pub proof fn a_name_comes_before_the_goodbye(sale: Sale, thing: Thing) {
  require sale.refusal(:say_goodbye) is none

  spec next = played(sale, :say_goodbye)
  claim if sale.name_on(thing) is some(name) and next.place(thing) != :home(name.buyer) {
    sale.is_dear(thing) or next.ledger.purse(name.buyer) < price_at(thing, 6 * 60, 0, sale.told)
  }

  saying_goodbye(sale)
}
