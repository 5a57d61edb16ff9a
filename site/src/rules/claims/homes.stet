// How things and money change hands, and where each thing ends up.
import ../moves { Move }
import ../people { Person }
import ../sale { Sale, started }
import ../things { Thing }
import ./goodbye { saying_goodbye }
import ./other_buyers { time_passes }
import ./playing { starting_a_move }
import ./vocabulary { new_payments, payments_are_kept, played }

// A payment stays on the books for good, and the player makes one only by buying.
pub proof fn payments_are_only_added(sale: Sale, move: Move) {
  spec next = played(sale, move)
  claim payments_are_kept(sale, next)
  claim every payment in new_payments(sale, next) {
    payment.payer != :you or (move == :buy(payment.thing) and payment.minute == sale.minute)
  }

  if sale.refusal(move) is none and move != :say_goodbye {
    starting_a_move(sale, move)
    time_passes(sale, move)
    spec start = started(sale, move)
    prove every payment in new_payments(start, next) { payment.payer != :you }
    prove every payment in new_payments(sale, start) {
      move == :buy(payment.thing) and payment.minute == sale.minute
    }

    prove new_payments(sale, next) == new_payments(sale, start) + new_payments(start, next)
  }

  if move == :say_goodbye and sale.refusal(move) is none { saying_goodbye(sale) }
}

// Nobody sells what they don't have: Amos only what's on his lawn, and anyone else what's theirs.
pub proof fn only_its_owner_sells(sale: Sale, move: Move) {
  spec next = played(sale, move)
  claim every payment in new_payments(sale, next) { sale.place(payment.thing) == :lawn }

  claim every deal in next.ledger.deals[sale.ledger.deals.size..] {
    sale.place(deal.thing) == :home(deal.seller)
  }

  if sale.refusal(move) is none and move != :say_goodbye {
    starting_a_move(sale, move)
    time_passes(sale, move)
  }

  if move == :say_goodbye and sale.refusal(move) is none { saying_goodbye(sale) }
}

// The player loses no money except by buying, gains none except by selling, and loses no thing
// except by selling it or giving it back.
pub proof fn nothing_is_taken_from_you(sale: Sale, move: Move, thing: Thing) {
  claim move is :buy(_) | :buy_from_other(_) or played(sale, move).purse() >= sale.purse()
  claim move is :sell_to_other(_) or played(sale, move).purse() <= sale.purse()
  claim if sale.place(thing) == :home(:you)
      and move != :give_back(thing)
      and move != :sell_to_other(thing) {
    played(sale, move).place(thing) == :home(:you)
  }
}

// A thing comes to the player only by being bought or at goodbye, and to Amos only by being given
// back or at goodbye. So no move that's about one thing can move another into either room.
pub proof fn things_come_home_by_choice(sale: Sale, move: Move, thing: Thing) {
  require move != :say_goodbye

  spec (before, after) = (sale.place(thing), played(sale, move).place(thing))
  claim if after == :home(:you) {
    before == after or move == :buy(thing) or move == :buy_from_other(thing)
  }

  claim (after == :home(:amos))
    == (before == :home(:amos) or (move == :give_back(thing) and sale.refusal(move) is none))
}

// Once it is, each thing is in one home or on the curb, and nowhere else.
pub proof fn everything_goes(sale: Sale, thing: Thing) {
  require sale.is_over

  spec homes = Person.all.count(person => sale.things_in(:home(person)).has(thing))
  claim homes == if sale.things_in(:curb).has(thing) { 0 } else { 1 }
}
