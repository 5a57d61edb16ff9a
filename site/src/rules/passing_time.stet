// What the other buyers can do while the clock runs. These are the terms of the claims on
// `Sale.pass_time` and its helpers, from which the claims about whole moves follow.
import ./claims/vocabulary {
  cannot_buy, comes_at, is_in_line, new_payments, payments_are_kept, played, second_look,
  stated_round_minute, stated_sundown, stranger_pays, was_held_at,
}
import ./clock { Minute }
import ./last_round { reaches_the_round }
import ./ledger { Payment }
import ./lot { Lot }
import ./moves { Move }
import ./people { Person }
import ./sale { Sale, started }
import ./things { Thing }
import ./visits { Visit }

// They take things from the lawn that aren't too dear, and pay for them, and leave their names.
pub spec fn only_others_acted(before: Sale, now: Sale) -> Bool {
  now.trust == before.trust
    and now.told == before.told
    and now.visits == before.visits
    and now.is_over == before.is_over
    and now.purse() == before.purse()
    and now.ledger.deals == before.ledger.deals
    and payments_are_kept(before, now)
    and (every person: Person { now.ledger.purse(person) <= before.ledger.purse(person) })
    and every thing: Thing {
      now.lot(thing)
          == Lot { ..before.lot(thing), place: now.place(thing), waiting: now.lot(thing).waiting }
        and (now.place(thing) == before.place(thing)
          or (before.place(thing) == :lawn
            and not before.is_dear(thing)
            and now.place(thing) is :home(:dealer | :nurse | :boy)))
    }
}

// Each new payment was made at the end of a visit, when a name was called or on Mrs. Vance's round,
// for what it cost a stranger then. A thing that's still held is never paid for.
pub spec fn paid_in_turn(before: Sale, now: Sale) -> Bool {
  every payment in new_payments(before, now) {
    before.minute < payment.minute <= now.minute
      and before.place(payment.thing) == :lawn
      and not was_held_at(before, payment.thing, payment.minute)
      and payment.payer is :dealer | :nurse | :boy
      and payment.coins == stranger_pays(before, payment.thing, payment.minute)
      and (comes_at(before, payment.payer, payment.thing, payment.minute)
        or now.round.has(payment)
        or (second_look(before.lot(payment.thing)) == payment.minute
          and is_in_line(before, now, payment.payer, payment.thing)))
  }
}

pub spec fn offers_are_kept(before: Sale, now: Sale) -> Bool {
  every thing: Thing {
    now.place(thing) == before.place(thing) or not was_held_at(before, thing, now.minute)
  }
}

// No buyer whose visit has ended is still waiting to pay.
pub spec fn visits_are_settled(before: Sale, now: Sale) -> Bool {
  every visit in before.visits {
    if before.minute < visit.decides <= now.minute and now.place(visit.thing) == :lawn {
      was_held_at(now, visit.thing, visit.decides)
        or cannot_buy(now, visit.buyer, visit.thing, visit.decides)
    }
  }
}

// A name is that of someone in line, and is never replaced by another.
pub spec fn names_are_earned(before: Sale, now: Sale) -> Bool {
  every thing: Thing {
    if now.lot(thing).waiting is some(buyer) {
      is_in_line(before, now, buyer, thing)
        and (before.lot(thing).waiting is none or before.lot(thing).waiting == buyer)
    }
  }
}

// Once someone is in line for a thing, it has a name on it until it's sold, or until that name is
// called and its buyer can't have it.
pub spec fn names_are_settled(before: Sale, now: Sale) -> Bool {
  every thing: Thing {
    every buyer: Person {
      if is_in_line(before, now, buyer, thing)
          and now.place(thing) == :lawn
          and now.lot(thing).waiting is none {
        second_look(before.lot(thing)) is some(minute)
          and minute <= now.minute
          and any first: Person {
            is_in_line(before, now, first, thing) and cannot_buy(now, first, thing, minute)
          }
      }
    }
  }
}

// The name on this thing has been called, if this was its minute, and otherwise nothing has
// changed.
pub spec fn was_called(before: Sale, now: Sale, thing: Thing, minute: Minute?) -> Bool {
  if before.name_on(thing) is some(name) and name.decides == minute {
    now.lot(thing).waiting is none
      and (now.place(thing) == :home(name.buyer)
        or (now.place(thing) == :lawn
          and cannot_buy(now, name.buyer, thing, minute else stated_sundown)))
  } else {
    now.lot(thing) == before.lot(thing)
  }
}

pub spec fn paid_by_names(before: Sale, now: Sale, minute: Minute?) -> Bool {
  every payment in new_payments(before, now) {
    before.name_on(payment.thing) is some(name)
      and name.buyer == payment.payer
      and name.decides == minute
      and payment.minute == (minute else stated_sundown)
      and payment.coins == stranger_pays(before, payment.thing, payment.minute)
  }
}

// Only those whose visits end at this minute have bought a thing, or left a name on one that's
// held.
pub spec fn only_visitors_acted(before: Sale, now: Sale) -> Bool {
  (every payment in new_payments(before, now) {
    payment.minute == before.minute
      and before.place(payment.thing) == :lawn
      and not was_held_at(before, payment.thing, before.minute)
      and comes_at(before, payment.payer, payment.thing, before.minute)
      and payment.coins == stranger_pays(before, payment.thing, before.minute)
  })
    and every thing: Thing {
      if now.place(thing) != before.place(thing) {
        not was_held_at(before, thing, before.minute)
      } else {
        now.lot(thing).waiting == before.lot(thing).waiting
          or (before.lot(thing).waiting is none
            and was_held_at(before, thing, before.minute)
            and now.lot(thing).waiting is some(buyer)
            and comes_at(before, buyer, thing, before.minute))
      }
    }
}

pub spec fn has_decided(now: Sale, visit: Visit) -> Bool {
  visit.decides != now.minute
    or now.place(visit.thing) != :lawn
    or if was_held_at(now, visit.thing, now.minute) {
      now.lot(visit.thing).waiting is not none
    } else {
      cannot_buy(now, visit.buyer, visit.thing, now.minute)
    }
}

// Whether Amos would sell this to a stranger at 6:45.
pub spec fn is_open_to_her(sale: Sale, thing: Thing) -> Bool {
  sale.place(thing) == :lawn
    and not sale.is_dear(thing)
    and not was_held_at(sale, thing, stated_round_minute)
}

// Whether this payment was for less than those coins, or for as much and for an earlier thing.
pub spec fn comes_before(payment: Payment, thing: Thing, coins: Int) -> Bool {
  payment.coins < coins or (payment.coins == coins and Int(payment.thing) < Int(thing))
}

pub spec fn took_the_cheapest(now: Sale) -> Bool {
  opaque
  (every i in 1..now.round.size {
    comes_before(now.round[i - 1], now.round[i].thing, now.round[i].coins)
  })
    and every payment in now.round {
      every thing: Thing {
        if is_open_to_her(now, thing) {
          comes_before(payment, thing, stranger_pays(now, thing, stated_round_minute))
        }
      }
    }
}

pub spec fn took_all_she_could(now: Sale) -> Bool {
  opaque
  now.round.size == 3 or every thing: Thing {
    if is_open_to_her(now, thing) {
      now.ledger.purse(:dealer) < stranger_pays(now, thing, stated_round_minute)
    }
  }
}

// Nothing has happened but her round, and she has had only what was open to her.
pub spec fn only_she_acted(before: Sale, now: Sale) -> Bool {
  now.ledger.payments == before.ledger.payments + now.round
    and (every payment in now.round {
      is_open_to_her(before, payment.thing)
        and payment.coins == stranger_pays(before, payment.thing, stated_round_minute)
    })
    and every thing: Thing {
      now.lot(thing) == before.lot(thing)
        or (is_open_to_her(before, thing) and now.place(thing) == :home(:dealer))
    }
}

// Whoever was to decide on one of her things by 6:45 has had their chance.
pub spec fn others_went_first(before: Sale, now: Sale) -> Bool {
  opaque
  every payment in now.round {
    every visit in before.visits {
      if visit.thing == payment.thing and before.minute < visit.decides <= stated_round_minute {
        was_held_at(now, visit.thing, visit.decides)
          or cannot_buy(now, visit.buyer, visit.thing, visit.decides)
      }
    }
  }
}

pub spec fn round_is_settled(before: Sale, now: Sale) -> Bool {
  opaque
  if reaches_the_round(before, now) {
    took_the_cheapest(now) and took_all_she_could(now) and every payment in now.round {
      new_payments(before, now).has(payment) and now.place(payment.thing) == :home(:dealer)
    }
  } else {
    now.round == before.round
  }
}

// At the goodbye, only those who were waiting have paid, and each of them who could.
pub spec fn names_had_their_turn(before: Sale, now: Sale) -> Bool {
  now.ledger.deals == before.ledger.deals
    and payments_are_kept(before, now)
    and paid_by_names(before, now, none)
    and every thing: Thing {
      if before.name_on(thing) is some(name) {
        now.place(thing) == :home(name.buyer) or cannot_buy(now, name.buyer, thing, stated_sundown)
      }
    }
}

pub proof fn saying_goodbye(sale: Sale) {
  require sale.refusal(:say_goodbye) is none

  spec next = played(sale, :say_goodbye)
  claim next.told == sale.told and names_had_their_turn(sale, next)
}

// After a move has started, the rest of it is the other buyers' doing.
pub proof fn time_passes(sale: Sale, move: Move) {
  require sale.refusal(move) is none

  spec (start, next) = (started(sale, move), played(sale, move))
  claim only_others_acted(start, next) and paid_in_turn(start, next)
  claim names_are_earned(start, next) and names_are_settled(start, next)
  claim next.broken_word() == start.broken_word()
  claim round_is_settled(start, next) and others_went_first(start, next)
}

// Starting a move leaves the other buyers' plans, names and payments alone, unless it's the
// goodbye.
pub proof fn starting_a_move(sale: Sale, move: Move) {
  require sale.refusal(move) is none and move != :say_goodbye

  spec start = started(sale, move)
  claim start.minute == sale.minute and start.visits == sale.visits
  claim if move is :buy(thing) {
    start.ledger.payments
      == sale.ledger.payments
        + [Payment { payer: :you, thing, coins: sale.cost(thing), minute: sale.minute }]
  } else {
    start.ledger.payments == sale.ledger.payments
  }

  claim every deal in start.ledger.deals[sale.ledger.deals.size..] {
    sale.place(deal.thing) == :home(deal.seller)
  }

  claim every thing: Thing {
    move == :buy(thing) or start.lot(thing).waiting == sale.lot(thing).waiting
  }

  claim every thing: Thing { start.place(thing) != :lawn or sale.place(thing) == :lawn }
}
