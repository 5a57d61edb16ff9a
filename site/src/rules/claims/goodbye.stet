// The goodbye: his present, what he keeps, and what goes to the curb.
import ../lot { Place }
import ../sale { Sale }
import ../things { Thing }
import ./names { paid_by_names }
import ./vocabulary { cannot_buy, payments_are_kept, played, stated_sundown }

// Whether the buyer whose name was on this thing has taken it.
spec fn is_claimed(before: Sale, after: Sale, thing: Thing) -> Bool {
  before.name_on(thing) is some(name) and after.place(thing) == :home(name.buyer)
}

pub spec fn could_be_present(before: Sale, after: Sale, thing: Thing) -> Bool {
  before.trust >= 17
    and before.broken_word() is none
    and before.place(thing) == :lawn
    and before.lot(thing).use == :fond
    and not is_claimed(before, after, thing)
}

pub spec fn is_given(before: Sale, after: Sale, thing: Thing) -> Bool {
  before.place(thing) == :lawn and after.place(thing) == :home(:you)
}

// At a trust of 17, unless the player has broken their word, he gives the thing with the highest
// morning tag whose use moved him, of those that are still unsold once the names have been called.
pub proof fn the_present_is_the_best(sale: Sale, thing: Thing) {
  require sale.refusal(:say_goodbye) is none

  spec next = played(sale, :say_goodbye)
  claim if could_be_present(sale, next, thing) {
    next.present_given() is some(given) and is_given(sale, next, given)
  }

  claim if is_given(sale, next, thing) {
    could_be_present(sale, next, thing) and every other: Thing {
      not could_be_present(sale, next, other) or other.tag <= thing.tag
    }
  }
}

// The thing that the ending calls his present is the one that he gave, so there's only one.
pub proof fn the_present_is_named(sale: Sale, thing: Thing) {
  require sale.refusal(:say_goodbye) is none

  spec next = played(sale, :say_goodbye)
  claim (next.present_given() == thing) == is_given(sale, next, thing)
}

pub spec fn lawn_is_cleared(before: Sale, after: Sale) -> Bool {
  every thing: Thing {
    before.place(thing) != :lawn
      or is_given(before, after, thing)
      or is_claimed(before, after, thing)
      or after.place(thing) == if before.is_dear(thing) { Place.home(:amos) } else { Place.curb }
  }
}

// Of the rest, he keeps just what's too dear.
pub proof fn the_rest_is_kept_or_left(sale: Sale) {
  require sale.refusal(:say_goodbye) is none
  claim lawn_is_cleared(sale, played(sale, :say_goodbye))
}

// The rest is what the steps of sale/goodbye.stet claim, from which the claims above follow.

// At the goodbye, only those who were waiting have paid, and each of them who could.
pub spec fn names_had_their_turn(before: Sale, now: Sale) -> Bool {
  now.ledger.deals == before.ledger.deals
    and payments_are_kept(before, now)
    and paid_by_names(before, now, none)
    and every thing: Thing {
      if before.name_on(thing) is some(name) {
        now.place(thing) == :home(name.buyer) or cannot_buy(now, name.buyer, thing, stated_sundown)
      }
    }
}

pub proof fn saying_goodbye(sale: Sale) {
  require sale.refusal(:say_goodbye) is none

  spec next = played(sale, :say_goodbye)
  claim next.told == sale.told and names_had_their_turn(sale, next)
}
