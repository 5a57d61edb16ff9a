// The goodbye, which ends the sale and finds a place for all that's still on the lawn.
part of sale

import ../claims/goodbye { could_be_present, is_given, lawn_is_cleared, names_had_their_turn }
import ../claims/homes { is_unpaid }

// With this much trust, he makes the player a present of something when they say goodbye.
pub const trust_for_a_present = 17

// Those who are waiting decide first, so he chooses his present from what they leave.
fn Sale.player_says_goodbye(edit self) {
  proved require @minute == sundown and not @is_over
  claim @told == old @told and @minute == old @minute
  claim names_had_their_turn(old self, self)
  claim @broken_word() == old @broken_word()
  claim every thing: Thing {
    if old @place(thing) == :lawn and old @is_dear(thing) { @place(thing) is :home(:amos | :you) }
  }

  claim lawn_is_cleared(old self, self)

  claim every thing: Thing {
    @lot(thing) == Lot { ..old @lot(thing), place: @place(thing), waiting: none }
      and (old @place(thing) == :lawn or @place(thing) == old @place(thing))
  }

  claim every thing: Thing {
    (@present_given() == thing) == is_given(old self, self, thing)
  }

  claim every thing: Thing {
    if could_be_present(old self, self, thing) {
      @present_given() is some(given)
        and could_be_present(old self, self, given)
        and thing.tag <= given.tag
    }
  }

  claim if @present_given() is some(given) { could_be_present(old self, self, given) }

  @named_buyers_decide(none)
  spec called = self
  @amos_clears_lawn()

  prove every thing: Thing {
    could_be_present(old self, self, thing)
      == (called.trust >= 17
        and called.broken_word() is none
        and called.place(thing) == :lawn
        and called.lot(thing).use == :fond)
  }
}

fn Sale.amos_clears_lawn(edit self) {
  proved require every thing: Thing { @lot(thing).waiting is none }
  proved require not @is_over
  claim @present_given() == old @present()
  claim every thing: Thing { @place(thing) == old @last_place(thing, old @present()) }
  claim every thing: Thing {
    @lot(thing) == Lot { ..old @lot(thing), place: @place(thing) }
  }

  present = @present()
  @lots = Thing.all.map(thing => Lot { ..@lot(thing), place: @last_place(thing, present) })
  @is_over = true
}

// Apart from his present, he keeps what has become too dear, and the rest goes to the curb.
fn Sale.last_place(self, thing: Thing, present: Thing?) -> Place {
  if @place(thing) != :lawn { return @place(thing) }
  if present == thing { return :home(:you) }
  if @is_dear(thing) { :home(:amos) } else { :curb }
}

// His present is the unsold thing with the highest tag, of those that the player has a fond use
// for.
pub fn Sale.present(self) -> Thing? {
  claim if result is some(thing) {
    @trust >= trust_for_a_present
      and @broken_word() is none
      and @place(thing) == :lawn
      and @lot(thing).use == :fond
      and every other: Thing {
        @place(other) != :lawn or @lot(other).use != :fond or other.tag <= thing.tag
      }
  }

  claim if result is none and @trust >= trust_for_a_present and @broken_word() is none {
    every thing: Thing { @place(thing) != :lawn or @lot(thing).use != :fond }
  }

  if @trust < trust_for_a_present or @broken_word() is not none { return none }
  @things_in(:lawn).filter(thing => @lot(thing).use == :fond).max_by(thing => thing.tag)
}

// His present is the only thing that the player can have without paying for it.
pub fn Sale.present_given(self) -> Thing? {
  claim every thing: Thing { (result == thing) == is_unpaid(@lots, @ledger, thing) }

  @things_in(:home(:you)).first_where(thing => @ledger.payment_for(thing) is none)
}
