// Playing a move: whether it's allowed, what the player does, and then the time that it takes.
part of sale

import ../claims/goodbye { lawn_is_cleared }
import ../claims/homes { homes_are_kept, is_moved_by, only_buyers_take, only_gifts_go_to_amos }
import ../claims/offers { holds_are_honored, offers_are_no_worse, only_bids_touch_offers }
import ../claims/other_buyers { visits_are_settled }
import ../claims/playing { only_naming_sets_a_use }
import ../claims/too_dear { dear_goes_to_no_stranger }

pub fn Sale.play(edit self, move: Move) {
  claim fails == (old @refusal(move) is not none)
  claim if fails { identical(self, old self) }

  // The proofs in ../claims start from these.
  claim homes_are_kept(old self, self, move)
  claim only_buyers_take(old self, self, move)
  claim dear_goes_to_no_stranger(old self, self)
  claim holds_are_honored(old self, self, move)
  claim only_bids_touch_offers(old self, self, move)
  claim offers_are_no_worse(old self, self)
  claim visits_are_settled(old self, self)
  claim if succeeds { only_gifts_go_to_amos(old self, self, move) }
  claim if succeeds { only_naming_sets_a_use(old self, self, move) }
  claim if succeeds and move == :say_goodbye { lawn_is_cleared(old self, self) }

  if @refusal(move) is some(refusal) { fail refusal }
  @player_acts(move)
  spec start = self
  @pass_time(clock.after(@minute, minutes_for(move)))

  prove if move == :say_goodbye { @lots == start.lots }
}

// Why this move can't be made, or none if it can.
pub fn Sale.refusal(self, move: Move) -> Refusal? {
  if @is_over { return :closed }
  if @minute == sundown and minutes_for(move) > 0 { return :too_late }

  match move {
    :ask(thing) | :tell(thing, _) if not @lot(thing).is_at_hand() => :gone
    :ask(thing) if @told.has(thing) => :already_done
    :tell(thing, _) if @lot(thing).use is not none => :already_done
    :bid(thing, _) | :buy(thing) if @place(thing) != :lawn => :gone
    :bid(thing, _) if not @will_part_with(thing) => :too_dear
    :bid(thing, _) if @lot(thing).bids >= bids_per_thing => :already_done
    :bid(_, bid) if bid > @purse() => :too_poor
    :buy(thing) if @offer(thing) is none and not @will_part_with(thing) => :too_dear
    :buy(thing) if @cost(thing) > @purse() => :too_poor
    :give_back(thing) | :sell_to_other(thing) if @place(thing) != :home(:you) => :gone
    :give_back(thing) if not @told.has(thing) => :unheard
    :buy_from_other(thing) if @place(thing) is not :home(:dealer | :nurse | :boy) => :gone
    :sell_to_other(thing) | :buy_from_other(thing) => @deal_refusal(thing)
    :say_goodbye if @minute < sundown => :too_early
    else => none
  }
}

// This is all that the player does, which takes effect as the move starts.
fn Sale.player_acts(edit self, move: Move) {
  proved require @refusal(move) is none
  claim only_bids_touch_offers(old self, self, move)
  claim offers_are_no_worse(old self, self)
  claim move is :buy(_) | :buy_from_other(_) or @purse() >= old @purse()
  claim move is :sell_to_other(_) or @purse() <= old @purse()
  claim @minute == old @minute and @visits == old @visits
  claim every thing: Thing { is_moved_by(move, old self, self, thing) }
  claim every thing: Thing { not old @is_dear(thing) or @is_dear(thing) }
  claim only_naming_sets_a_use(old self, self, move)
  claim @broken_word()
    == if old @broken_word() is none and move is :sell_to_other(thing) and old @has_word_on(thing) {
      some(thing)
    } else {
      old @broken_word()
    }

  match move {
    :ask(thing) => @player_asks(thing)
    :tell(thing, use) => @player_names_use(thing, use)
    :bid(thing, bid) => @player_bids(thing, bid)
    :buy(thing) => @amos_sells(Payment { payer: :you, thing, coins: @cost(thing), minute: @minute })
    :give_back(thing) => @player_gives_back(thing)
    :sell_to_other(thing) | :buy_from_other(thing) => @player_deals(thing)
    :wait => {}
    :say_goodbye => @player_says_goodbye()
  }
}

// The sale once a move has started, and before any of its time has passed. Only proofs use this.
pub fn started(sale: Sale, move: Move) -> Sale {
  var start = sale
  if start.refusal(move) is none { start.player_acts(move) }
  start
}
