// Mrs. Vance's last round, proved for every sale, every move and any plan of visits.
import ./ledger { Payment }
import ./moves { Move }
import ./passing_time {
  cannot_buy, comes_before, new_payments, starting_a_move, stranger_pays, time_passes, was_held_at,
}
import ./promises { played }
import ./sale { Sale, started }
import ./terms { price_at }
import ./things { Thing }
import ./visits { Visit }

spec fn reaches_the_round(sale: Sale, next: Sale) -> Bool { sale.minute < 345 <= next.minute }

// Only the move that reaches 6:45 has her round in it. The clock never goes back, so that's once.
pub proof fn the_round_happens_once(sale: Sale, move: Move) {
  spec next = played(sale, move)
  claim sale.minute <= next.minute
  claim if reaches_the_round(sale, next) { next.round.size <= 3 } else { next.round == sale.round }
}

// Each thing is on the books as hers, at the price for 6:45 and the stories told, with no trust.
// None of them was sold, held or too dear.
pub proof fn she_pays_for_what_she_takes(sale: Sale, move: Move, payment: Payment) {
  require sale.minute < 345 and played(sale, move).round.has(payment)

  spec (next, thing) = (played(sale, move), payment.thing)
  claim next.ledger.payments[sale.ledger.payments.size..].has(payment)
  claim payment.payer == :dealer and payment.minute == 345
  claim payment.coins == price_at(thing, 345, 0, next.told)
  claim sale.place(thing) == :lawn and next.place(thing) == :home(:dealer)
  claim not was_held_at(next, thing, 345) and not next.is_dear(thing)

  starting_a_move(sale, move)
  time_passes(sale, move)
  spec start = started(sale, move)
  prove new_payments(start, next).has(payment) and next.place(thing) == :home(:dealer)
  prove start.place(thing) == :lawn and not was_held_at(start, thing, 345)
  prove payment.coins == stranger_pays(start, thing, 345)
}

// She buys the cheapest first. If she leaves a thing that she could have had, all that she took
// came before it, and she has three or can't afford it.
pub proof fn she_takes_the_cheapest(sale: Sale, move: Move, left: Thing) {
  spec next = played(sale, move)
  spec coins = price_at(left, 345, 0, next.told)
  claim if reaches_the_round(sale, next) {
    every i in 1..next.round.size {
      comes_before(next.round[i - 1], next.round[i].thing, next.round[i].coins)
    }
  }

  claim if reaches_the_round(sale, next)
      and next.place(left) == :lawn
      and not next.is_dear(left)
      and not was_held_at(next, left, 345) {
    (next.round.size == 3 or next.ledger.purse(:dealer) < coins)
      and every payment in next.round { comes_before(payment, left, coins) }
  }

  if sale.refusal(move) is none and move != :say_goodbye {
    starting_a_move(sale, move)
    time_passes(sale, move)
  }
}

// She takes nothing from under a buyer whose visit ends by 6:45, and who could have bought it then.
pub proof fn she_waits_her_turn(sale: Sale, move: Move, payment: Payment, visit: Visit) {
  require sale.visits.has(visit) and sale.minute < visit.decides <= 345
  require played(sale, move).round.has(payment) and payment.thing == visit.thing

  spec next = played(sale, move)
  claim was_held_at(next, visit.thing, visit.decides)
    or next.ledger.purse(visit.buyer) < price_at(visit.thing, visit.decides, 0, next.told)

  she_pays_for_what_she_takes(sale, move, payment)
  starting_a_move(sale, move)
  time_passes(sale, move)
  prove was_held_at(next, visit.thing, visit.decides)
    or cannot_buy(next, visit.buyer, visit.thing, visit.decides)
}
