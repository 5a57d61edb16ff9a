// What the other buyers do while the clock runs, on any plan of visits.
import ../lot { Lot }
import ../moves { Move }
import ../people { Person }
import ../sale { Sale, started }
import ../things { Thing }
import ../visits { Name, Visit }
import ./goodbye { saying_goodbye }
import ./last_round { others_went_first, round_is_settled }
import ./names { names_are_earned, names_are_settled }
import ./playing { starting_a_move }
import ./vocabulary {
  cannot_buy, comes_at, is_in_line, new_payments, payments_are_kept, played, second_look,
  stated_sundown, stranger_pays, was_held_at,
}

// Nothing that the player does changes when a buyer will decide, or on what.
pub proof fn the_plan_is_fixed(sale: Sale, move: Move) {
  claim played(sale, move).visits == sale.visits
}

// Another buyer pays the price for their own minute and the stories told, with no trust. They buy
// only what they came for, apart from Mrs. Vance's round, and only at a time that the player was
// warned of.
pub proof fn others_pay_their_price(sale: Sale, move: Move) {
  spec next = played(sale, move)
  claim every payment in new_payments(sale, next) {
    payment.payer == :you or payment.coins == stranger_pays(next, payment.thing, payment.minute)
  }

  claim every payment in new_payments(sale, next) {
    if move == :say_goodbye {
      payment.minute == stated_sundown
        and sale.name_on(payment.thing) == Name { buyer: payment.payer, decides: none }
    } else {
      payment.payer == :you
        or (sale.minute < payment.minute <= next.minute
          and ((is_in_line(sale, next, payment.payer, payment.thing)
              and second_look(next.lot(payment.thing)) == payment.minute)
            or next.round.has(payment)
            or comes_at(sale, payment.payer, payment.thing, payment.minute)))
    }
  }

  if sale.refusal(move) is none and move != :say_goodbye {
    starting_a_move(sale, move)
    time_passes(sale, move)
  }

  if move == :say_goodbye and sale.refusal(move) is none { saying_goodbye(sale) }
}

// Once a buyer's minute has come, their thing is left on the lawn only if it was held for the
// player, is too dear, or costs more than they have.
pub proof fn others_buy_if_they_can(sale: Sale, move: Move, visit: Visit) {
  require sale.visits.has(visit)

  spec next = played(sale, move)
  spec thing = visit.thing
  claim if sale.minute < visit.decides <= next.minute and next.place(thing) == :lawn {
    was_held_at(next, thing, visit.decides) or cannot_buy(next, visit.buyer, thing, visit.decides)
  }
}

// The rest is what the steps of sale/other_buyers.stet claim, from which the claims above follow.

// After a move has started, the rest of it is the other buyers' doing.
pub proof fn time_passes(sale: Sale, move: Move) {
  require sale.refusal(move) is none

  spec (start, next) = (started(sale, move), played(sale, move))
  claim only_others_acted(start, next) and paid_in_turn(start, next)
  claim names_are_earned(start, next) and names_are_settled(start, next)
  claim next.broken_word() == start.broken_word()
  claim round_is_settled(start, next) and others_went_first(start, next)
}

// They take things from the lawn that aren't too dear, and pay for them, and leave their names.
pub spec fn only_others_acted(before: Sale, now: Sale) -> Bool {
  now.trust == before.trust
    and now.told == before.told
    and now.visits == before.visits
    and now.is_over == before.is_over
    and now.purse() == before.purse()
    and now.ledger.deals == before.ledger.deals
    and payments_are_kept(before, now)
    and (every person: Person { now.ledger.purse(person) <= before.ledger.purse(person) })
    and every thing: Thing {
      now.lot(thing)
          == Lot { ..before.lot(thing), place: now.place(thing), waiting: now.lot(thing).waiting }
        and (now.place(thing) == before.place(thing)
          or (before.place(thing) == :lawn
            and not before.is_dear(thing)
            and now.place(thing) is :home(:dealer | :nurse | :boy)))
    }
}

// Each new payment was made at the end of a visit, when a name was called or on Mrs. Vance's round,
// for what it cost a stranger then. A thing that's still held is never paid for.
pub spec fn paid_in_turn(before: Sale, now: Sale) -> Bool {
  every payment in new_payments(before, now) {
    before.minute < payment.minute <= now.minute
      and before.place(payment.thing) == :lawn
      and not was_held_at(before, payment.thing, payment.minute)
      and payment.payer is :dealer | :nurse | :boy
      and payment.coins == stranger_pays(before, payment.thing, payment.minute)
      and (comes_at(before, payment.payer, payment.thing, payment.minute)
        or now.round.has(payment)
        or (second_look(before.lot(payment.thing)) == payment.minute
          and is_in_line(before, now, payment.payer, payment.thing)))
  }
}

// Nothing has left the lawn that's still held.
pub spec fn offers_are_kept(before: Sale, now: Sale) -> Bool {
  every thing: Thing {
    now.place(thing) == before.place(thing) or not was_held_at(before, thing, now.minute)
  }
}

// No buyer whose visit has ended is still waiting to pay.
pub spec fn visits_are_settled(before: Sale, now: Sale) -> Bool {
  every visit in before.visits {
    if before.minute < visit.decides <= now.minute and now.place(visit.thing) == :lawn {
      was_held_at(now, visit.thing, visit.decides)
        or cannot_buy(now, visit.buyer, visit.thing, visit.decides)
    }
  }
}

// Only those whose visits end at this minute have bought a thing, or left a name on one that's
// held.
pub spec fn only_visitors_acted(before: Sale, now: Sale) -> Bool {
  (every payment in new_payments(before, now) {
    payment.minute == before.minute
      and before.place(payment.thing) == :lawn
      and not was_held_at(before, payment.thing, before.minute)
      and comes_at(before, payment.payer, payment.thing, before.minute)
      and payment.coins == stranger_pays(before, payment.thing, before.minute)
  })
    and every thing: Thing {
      if now.place(thing) != before.place(thing) {
        not was_held_at(before, thing, before.minute)
      } else {
        now.lot(thing).waiting == before.lot(thing).waiting
          or (before.lot(thing).waiting is none
            and was_held_at(before, thing, before.minute)
            and now.lot(thing).waiting is some(buyer)
            and comes_at(before, buyer, thing, before.minute))
      }
    }
}

pub spec fn has_decided(now: Sale, visit: Visit) -> Bool {
  visit.decides != now.minute
    or now.place(visit.thing) != :lawn
    or if was_held_at(now, visit.thing, now.minute) {
      now.lot(visit.thing).waiting is not none
    } else {
      cannot_buy(now, visit.buyer, visit.thing, now.minute)
    }
}
