// What the other buyers do while the clock runs.
part of sale

import ../claims/last_round { others_went_first, round_is_settled }
import ../claims/names { names_are_earned, names_are_settled, paid_by_names, was_called }
import ../claims/other_buyers {
  has_decided, offers_are_kept, only_others_acted, only_visitors_acted, paid_in_turn,
  visits_are_settled,
}

// Whose name is on this thing, and when they will decide. That follows the offer if it's renewed.
pub fn Sale.name_on(self, thing: Thing) -> Name? {
  name_behind(try @lot(thing).offer, try @lot(thing).waiting)
}

// The other buyers are strangers, so they get the hour and the memories but none of his trust.
fn Sale.stranger_price(self, thing: Thing, minute: Minute) -> Coins {
  price.price(thing.tag, minute, 0, thing.feeling(@told)).total
}

// The clock goes a minute at a time, so that a buyer spends their money in the order that they
// decide.
fn Sale.pass_time(edit self, end: Minute) {
  proved require @minute <= end
  claim @minute == end and only_others_acted(old self, self)
  claim if end == old @minute { @lots == old @lots and @ledger == old @ledger }
  claim offers_are_kept(old self, self)
  claim paid_in_turn(old self, self) and visits_are_settled(old self, self)
  claim names_are_earned(old self, self) and names_are_settled(old self, self)
  claim round_is_settled(old self, self) and others_went_first(old self, self)
  claim @broken_word() == old @broken_word()

  while @minute < end {
    // These are the claims above, which hold after every minute.
    invariant old @minute <= @minute <= end and only_others_acted(old self, self)
    invariant if @minute == old @minute { @lots == old @lots and @ledger == old @ledger }
    invariant offers_are_kept(old self, self)
    invariant paid_in_turn(old self, self)
    invariant visits_are_settled(old self, self)
    invariant names_are_earned(old self, self)
    invariant names_are_settled(old self, self)
    invariant round_is_settled(old self, self)
    invariant others_went_first(old self, self)

    @pass_minute()
  }
}

// Those who have been waiting go first, and Mrs. Vance's round comes last.
fn Sale.pass_minute(edit self) {
  proved require @minute < sundown
  claim @minute == old @minute + 1 and only_others_acted(old self, self)
  claim offers_are_kept(old self, self)
  claim paid_in_turn(old self, self)
  claim visits_are_settled(old self, self)
  claim names_are_earned(old self, self)
  claim names_are_settled(old self, self)
  claim round_is_settled(old self, self) and others_went_first(old self, self)

  @named_buyers_decide(@minute + 1)
  @minute += 1
  prove paid_in_turn(old self, self)
  @visitors_decide()
  prove only_others_acted(old self, self)
  prove paid_in_turn(old self, self)
  prove names_are_earned(old self, self)
  if @minute == round_minute { @dealer_makes_round() }
}

// Those who were to decide at this minute do so, or if it's none, those who waited for the goodbye.
fn Sale.named_buyers_decide(edit self, minute: Minute?) {
  claim @minute == old @minute and only_others_acted(old self, self)
  claim paid_by_names(old self, self, minute)
  claim every thing: Thing { was_called(old self, self, thing, minute) }
  claim @broken_word() == old @broken_word()

  for at, thing in Thing.all {
    invariant @minute == old @minute and only_others_acted(old self, self)
    invariant paid_by_names(old self, self, minute)
    invariant every other: Thing {
      if Int(other) < at {
        was_called(old self, self, other, minute)
      } else {
        @lot(other) == old @lot(other)
      }
    }

    if @name_on(thing) is some(name) and name.decides == minute {
      @lots[Int(thing)].waiting = none
      @buyer_tries_to_buy(name.buyer, thing, minute else sundown)
    }
  }
}

// If two buyers came for one thing, which no Saturday's plan has, the first name would stay on it.
fn Sale.visitors_decide(edit self) {
  claim @minute == old @minute and only_others_acted(old self, self)
  claim only_visitors_acted(old self, self)
  claim every visit in @visits { has_decided(self, visit) }

  visits = copy @visits
  for at, visit in visits {
    invariant @minute == old @minute and only_others_acted(old self, self)
    invariant only_visitors_acted(old self, self)
    invariant every earlier in visits[..at] { has_decided(self, earlier) }

    if visit.decides != @minute { continue }
    if @offer(visit.thing) is none {
      @buyer_tries_to_buy(visit.buyer, visit.thing, @minute)
    } else if @lot(visit.thing).waiting is none {
      @lots[Int(visit.thing)].waiting = visit.buyer
    }
  }
}

fn Sale.buyer_tries_to_buy(edit self, buyer: Person, thing: Thing, minute: Minute) {
  if @place(thing) != :lawn or @is_dear(thing) { return }

  coins = @stranger_price(thing, minute)
  if coins <= @ledger.purse(buyer) { @amos_sells(Payment { payer: buyer, thing, coins, minute }) }
}
