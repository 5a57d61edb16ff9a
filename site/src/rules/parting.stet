// When he parts with a thing, and where the rest go, proved for every sale and every move.
import ./claims/vocabulary { his_price, lets_go, played, stories_about }
import ./lot { Place }
import ./moves { Move }
import ./sale { Sale }
import ./things { Thing }

// The other claims say `is_dear`, and this is what they mean by it.
pub proof fn dear_means_stirred(sale: Sale, thing: Thing) {
  claim sale.is_dear(thing) == (stories_about(thing, sale.told) >= thing.dear_at)
}

// The use that counts is the one that the player named, and it can't be changed.
pub proof fn a_use_is_named_once(sale: Sale, move: Move, thing: Thing) {
  spec (before, after) = (sale.lot(thing).use, played(sale, move).lot(thing).use)
  claim if sale.refusal(move) is none and move is :tell(named, use) and named == thing {
    before is none and after == use
  } else {
    after == before
  }
}

// Without an offer, he sells what's too dear just when its use moved him and his trust is 10.
pub proof fn what_is_dear_takes_a_friend(sale: Sale, thing: Thing) {
  require sale.place(thing) == :lawn and sale.is_dear(thing) and sale.offer(thing) is none
  claim (played(sale, :buy(thing)).place(thing) == :home(:you))
    == (lets_go(sale, thing) and his_price(sale, thing) <= sale.purse())
}

// Nor is there a way around that, by getting an offer first or by any other move before goodbye.
pub proof fn what_is_dear_stays_his(sale: Sale, move: Move, thing: Thing) {
  require sale.place(thing) == :lawn and sale.is_dear(thing) and sale.offer(thing) is none
  require not lets_go(sale, thing) and move != :say_goodbye

  spec next = played(sale, move)
  claim next.place(thing) == :lawn and next.offer(thing) is none and next.is_dear(thing)
}

// Even the story that makes a thing too dear is in time to keep it from another buyer.
pub proof fn no_stranger_takes_what_is_dear(sale: Sale, move: Move, thing: Thing) {
  spec next = played(sale, move)
  claim if sale.place(thing) == :lawn and next.is_dear(thing) {
    next.place(thing) is :lawn | :home(:amos | :you)
  }
}

// A thing comes to the player only by being bought or at goodbye, and to Amos only by being given
// back or at goodbye. So no move that's about one thing can move another into either room.
pub proof fn things_come_home_by_choice(sale: Sale, move: Move, thing: Thing) {
  require move != :say_goodbye

  spec (before, after) = (sale.place(thing), played(sale, move).place(thing))
  claim if after == :home(:you) {
    before == after or move == :buy(thing) or move == :buy_from_other(thing)
  }

  claim (after == :home(:amos))
    == (before == :home(:amos) or (move == :give_back(thing) and sale.refusal(move) is none))
}

// Whether the buyer whose name was on this thing has taken it.
spec fn is_claimed(before: Sale, after: Sale, thing: Thing) -> Bool {
  before.name_on(thing) is some(name) and after.place(thing) == :home(name.buyer)
}

pub spec fn could_be_present(before: Sale, after: Sale, thing: Thing) -> Bool {
  before.trust >= 17
    and before.broken_word() is none
    and before.place(thing) == :lawn
    and before.lot(thing).use == :fond
    and not is_claimed(before, after, thing)
}

pub spec fn is_given(before: Sale, after: Sale, thing: Thing) -> Bool {
  before.place(thing) == :lawn and after.place(thing) == :home(:you)
}

// At a trust of 17, unless the player has broken their word, he gives the thing with the highest
// morning tag whose use moved him, of those that are still unsold once the names have been called.
pub proof fn the_present_is_the_best(sale: Sale, thing: Thing) {
  require sale.refusal(:say_goodbye) is none

  spec next = played(sale, :say_goodbye)
  claim if could_be_present(sale, next, thing) {
    next.present_given() is some(given) and is_given(sale, next, given)
  }

  claim if is_given(sale, next, thing) {
    could_be_present(sale, next, thing) and every other: Thing {
      not could_be_present(sale, next, other) or other.tag <= thing.tag
    }
  }
}

// The thing that the ending calls his present is the one that he gave, so there's only one.
pub proof fn the_present_is_named(sale: Sale, thing: Thing) {
  require sale.refusal(:say_goodbye) is none

  spec next = played(sale, :say_goodbye)
  claim (next.present_given() == thing) == is_given(sale, next, thing)
}

pub spec fn is_cleared(before: Sale, after: Sale, thing: Thing) -> Bool {
  before.place(thing) != :lawn
    or is_given(before, after, thing)
    or is_claimed(before, after, thing)
    or after.place(thing) == if before.is_dear(thing) { Place.home(:amos) } else { Place.curb }
}

// Of the rest, he keeps just what's too dear.
pub proof fn the_rest_is_kept_or_left(sale: Sale, thing: Thing) {
  require sale.refusal(:say_goodbye) is none
  claim is_cleared(sale, played(sale, :say_goodbye), thing)
}
