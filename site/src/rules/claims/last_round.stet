// Mrs. Vance's last round, on any plan of visits.
import ../ledger { Payment }
import ../moves { Move }
import ../sale { Sale, started }
import ../things { Thing }
import ../visits { Visit }
import ./other_buyers { time_passes }
import ./playing { starting_a_move }
import ./vocabulary {
  cannot_buy, new_payments, played, stated_round_minute, stranger_pays, was_held_at,
}

spec fn reaches_the_round(sale: Sale, next: Sale) -> Bool {
  sale.minute < stated_round_minute <= next.minute
}

// Whether Amos would sell this to a stranger at 6:45.
pub spec fn is_open_to_her(sale: Sale, thing: Thing) -> Bool {
  sale.place(thing) == :lawn
    and not sale.is_dear(thing)
    and not was_held_at(sale, thing, stated_round_minute)
}

// Whether this payment was for less than those coins, or for as much and for an earlier thing.
spec fn comes_before(payment: Payment, thing: Thing, coins: Int) -> Bool {
  payment.coins < coins or (payment.coins == coins and Int(payment.thing) < Int(thing))
}

// Only the move that reaches 6:45 has her round in it. The clock never goes back, so that's once.
pub proof fn the_round_happens_once(sale: Sale, move: Move) {
  spec next = played(sale, move)
  claim sale.minute <= next.minute
  claim if reaches_the_round(sale, next) { next.round.size <= 3 } else { next.round == sale.round }
}

// Each thing is on the books as hers, at the price for 6:45 and the stories told, with no trust.
// None of them was sold, held or too dear.
pub proof fn she_pays_for_what_she_takes(sale: Sale, move: Move, payment: Payment) {
  require sale.minute < stated_round_minute and played(sale, move).round.has(payment)

  spec (next, thing) = (played(sale, move), payment.thing)
  claim new_payments(sale, next).has(payment)
  claim payment.payer == :dealer and payment.minute == stated_round_minute
  claim payment.coins == stranger_pays(next, thing, stated_round_minute)
  claim sale.place(thing) == :lawn and next.place(thing) == :home(:dealer)
  claim not was_held_at(next, thing, stated_round_minute) and not next.is_dear(thing)

  starting_a_move(sale, move)
  time_passes(sale, move)
  spec start = started(sale, move)
  prove new_payments(start, next).has(payment) and next.place(thing) == :home(:dealer)
  prove start.place(thing) == :lawn and not was_held_at(start, thing, stated_round_minute)
  prove payment.coins == stranger_pays(start, thing, stated_round_minute)
}

// She buys the cheapest first. If she leaves a thing that she could have had, all that she took
// came before it, and she has three or can't afford it.
pub proof fn she_takes_the_cheapest(sale: Sale, move: Move, left: Thing) {
  spec next = played(sale, move)
  spec coins = stranger_pays(next, left, stated_round_minute)
  claim if reaches_the_round(sale, next) {
    every i in 1..next.round.size {
      comes_before(next.round[i - 1], next.round[i].thing, next.round[i].coins)
    }
  }

  claim if reaches_the_round(sale, next) and is_open_to_her(next, left) {
    (next.round.size == 3 or next.ledger.purse(:dealer) < coins)
      and every payment in next.round { comes_before(payment, left, coins) }
  }

  if sale.refusal(move) is none and move != :say_goodbye { time_passes(sale, move) }
}

// She takes nothing from under a buyer whose visit ends by 6:45, and who could have bought it then.
pub proof fn she_waits_her_turn(sale: Sale, move: Move, payment: Payment, visit: Visit) {
  require sale.visits.has(visit) and sale.minute < visit.decides <= stated_round_minute
  require played(sale, move).round.has(payment) and payment.thing == visit.thing

  spec next = played(sale, move)
  claim was_held_at(next, visit.thing, visit.decides)
    or next.ledger.purse(visit.buyer) < stranger_pays(next, visit.thing, visit.decides)

  she_pays_for_what_she_takes(sale, move, payment)
  starting_a_move(sale, move)
  time_passes(sale, move)
  prove was_held_at(next, visit.thing, visit.decides)
    or cannot_buy(next, visit.buyer, visit.thing, visit.decides)
}

// The rest is what the steps of sale/last_round.stet claim, from which the claims above follow.

pub spec fn took_the_cheapest(now: Sale) -> Bool {
  opaque
  (every i in 1..now.round.size {
    comes_before(now.round[i - 1], now.round[i].thing, now.round[i].coins)
  })
    and every payment in now.round {
      every thing: Thing {
        if is_open_to_her(now, thing) {
          comes_before(payment, thing, stranger_pays(now, thing, stated_round_minute))
        }
      }
    }
}

pub spec fn took_all_she_could(now: Sale) -> Bool {
  opaque
  now.round.size == 3 or every thing: Thing {
    if is_open_to_her(now, thing) {
      now.ledger.purse(:dealer) < stranger_pays(now, thing, stated_round_minute)
    }
  }
}

// Nothing has happened but her round, and she has had only what was open to her.
pub spec fn only_she_acted(before: Sale, now: Sale) -> Bool {
  now.ledger.payments == before.ledger.payments + now.round
    and (every payment in now.round {
      is_open_to_her(before, payment.thing)
        and payment.coins == stranger_pays(before, payment.thing, stated_round_minute)
    })
    and every thing: Thing {
      now.lot(thing) == before.lot(thing)
        or (is_open_to_her(before, thing) and now.place(thing) == :home(:dealer))
    }
}

// Whoever was to decide on one of her things by 6:45 has had their chance.
pub spec fn others_went_first(before: Sale, now: Sale) -> Bool {
  opaque
  every payment in now.round {
    every visit in before.visits {
      if visit.thing == payment.thing and before.minute < visit.decides <= stated_round_minute {
        was_held_at(now, visit.thing, visit.decides)
          or cannot_buy(now, visit.buyer, visit.thing, visit.decides)
      }
    }
  }
}

pub spec fn round_is_settled(before: Sale, now: Sale) -> Bool {
  opaque
  if reaches_the_round(before, now) {
    took_the_cheapest(now) and took_all_she_could(now) and every payment in now.round {
      new_payments(before, now).has(payment) and now.place(payment.thing) == :home(:dealer)
    }
  } else {
    now.round == before.round
  }
}
