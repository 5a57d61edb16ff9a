// How things and money change hands, and where each thing ends up.
import ../ledger { Ledger }
import ../lot { Lot }
import ../moves { Move }
import ../people { Person }
import ../sale { Sale }
import ../things { Thing }
import ./goodbye { saying_goodbye }
import ./other_buyers { time_passes }
import ./playing { starting_a_move }
import ./vocabulary { new_payments, payments_are_kept, played }

// A payment stays on the books for good, and the player makes one only by buying.
pub proof fn payments_are_only_added(sale: Sale, move: Move) {
  spec next = played(sale, move)
  claim payments_are_kept(sale, next)
  claim every payment in new_payments(sale, next) {
    payment.payer != :you or (move == :buy(payment.thing) and payment.minute == sale.minute)
  }

  if sale.refusal(move) is none and move != :say_goodbye {
    starting_a_move(sale, move)
    time_passes(sale, move)
  }

  if move == :say_goodbye and sale.refusal(move) is none { saying_goodbye(sale) }
}

// Nobody sells what they don't have: Amos only what's on his lawn, and anyone else what's theirs.
pub proof fn only_its_owner_sells(sale: Sale, move: Move) {
  spec next = played(sale, move)
  claim every payment in new_payments(sale, next) { sale.place(payment.thing) == :lawn }

  claim every deal in next.ledger.deals[sale.ledger.deals.size..] {
    sale.place(deal.thing) == :home(deal.seller)
  }

  if sale.refusal(move) is none and move != :say_goodbye {
    starting_a_move(sale, move)
    time_passes(sale, move)
  }

  if move == :say_goodbye and sale.refusal(move) is none { saying_goodbye(sale) }
}

// The player loses no money except by buying, gains none except by selling, and loses no thing
// except by selling it or giving it back.
pub proof fn nothing_is_taken_from_you(sale: Sale, move: Move, thing: Thing) {
  claim move is :buy(_) | :buy_from_other(_) or played(sale, move).purse() >= sale.purse()
  claim move is :sell_to_other(_) or played(sale, move).purse() <= sale.purse()
  claim if sale.place(thing) == :home(:you)
      and move != :give_back(thing)
      and move != :sell_to_other(thing) {
    played(sale, move).place(thing) == :home(:you)
  }
}

// A thing comes to the player only by being bought or at goodbye, and to Amos only by being given
// back or at goodbye. So no move that's about one thing can move another into either room.
pub proof fn things_come_home_by_choice(sale: Sale, move: Move, thing: Thing) {
  require move != :say_goodbye

  spec (before, after) = (sale.place(thing), played(sale, move).place(thing))
  claim if after == :home(:you) {
    before == after or move == :buy(thing) or move == :buy_from_other(thing)
  }

  claim (after == :home(:amos))
    == (before == :home(:amos) or (move == :give_back(thing) and sale.refusal(move) is none))
}

// Once the day is over, each thing is in one home or on the curb, and nowhere else.
pub proof fn everything_goes(sale: Sale, thing: Thing) {
  require sale.is_over

  spec homes = Person.all.count(person => sale.things_in(:home(person)).has(thing))
  claim homes == if sale.things_in(:curb).has(thing) { 0 } else { 1 }
}

// The rest is what the type in sale.stet and the steps of sale/playing.stet claim.

pub spec fn is_with(lots: [Lot], thing: Thing, buyer: Person) -> Bool {
  lots[Int(thing)].place == :home(buyer)
    or (buyer == :you and lots[Int(thing)].place == :home(:amos))
}

// Whether a buyer has this thing without having paid for it.
pub spec fn is_unpaid(lots: [Lot], ledger: Ledger, thing: Thing) -> Bool {
  lots[Int(thing)].place is :home(person)
    and person != :amos
    and not ledger.payments.any(payment => payment.thing == thing and payment.payer == person)
    and not ledger.deals.any(deal => deal.thing == thing and deal.buyer == person)
}

spec fn is_handover(move: Move, thing: Thing) -> Bool {
  move == :give_back(thing) or move == :sell_to_other(thing) or move == :buy_from_other(thing)
}

// Whether this thing has moved, though the move itself does nothing to it.
pub spec fn is_taken(before: Sale, now: Sale, move: Move, thing: Thing) -> Bool {
  now.place(thing) != before.place(thing)
    and not (move == :say_goodbye or move == :buy(thing) or is_handover(move, thing))
}

// Where a move can put a thing as it starts.
pub spec fn is_moved_by(move: Move, before: Sale, now: Sale, thing: Thing) -> Bool {
  (from, to) = (before.place(thing), now.place(thing))
  if move == :buy(thing) {
    from == :lawn and to == :home(:you)
  } else if move == :give_back(thing) {
    from == :home(:you) and to == :home(:amos)
  } else if is_handover(move, thing) {
    from is :home(:you | :dealer | :nurse | :boy) and to is :home(:you | :dealer | :nurse | :boy)
  } else if move == :say_goodbye and from == :lawn {
    to != :lawn and (not now.is_dear(thing) or to is :home(:amos | :you))
  } else {
    to == from
  }
}

// Once a thing has left the lawn it stays where it is, unless the player gives it back or deals in
// it.
pub spec fn homes_are_kept(before: Sale, now: Sale, move: Move) -> Bool {
  every thing: Thing {
    before.place(thing) == :lawn
      or is_handover(move, thing)
      or now.place(thing) == before.place(thing)
  }
}

// If the player doesn't move a thing, only another buyer can, and only if it isn't too dear.
pub spec fn only_buyers_take(before: Sale, now: Sale, move: Move) -> Bool {
  every thing: Thing {
    if is_taken(before, now, move, thing) {
      now.place(thing) is :home(:dealer | :nurse | :boy) and not now.is_dear(thing)
    }
  }
}

// A thing that's given back goes to Amos, and one that's in a deal never does.
pub spec fn only_gifts_go_to_amos(before: Sale, now: Sale, move: Move) -> Bool {
  every thing: Thing {
    if is_handover(move, thing) or move == :buy(thing) {
      (now.place(thing) == :home(:amos)) == (move == :give_back(thing))
        and before.place(thing) != :home(:amos)
    }
  }
}
