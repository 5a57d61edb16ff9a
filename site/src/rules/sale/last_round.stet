// Mrs. Vance's last round, in which she buys the cheapest things that are left.
part of sale

import ../claims/last_round {
  is_open_to_her, only_she_acted, took_all_she_could, took_the_cheapest,
}
import ../claims/other_buyers { only_others_acted }
import ../claims/vocabulary { stated_round_minute, stranger_pays }

fn Sale.dealer_makes_round(edit self) {
  proved require @minute == round_minute and @round.is_empty()
  claim @minute == old @minute and only_others_acted(old self, self)
  claim only_she_acted(old self, self)
  claim took_the_cheapest(self) and took_all_she_could(self)

  // Just the prices go from her purse to the tin.
  claim @ledger.tin == old @ledger.tin + @round.sum(payment => payment.coins)
  claim @ledger.purse(:dealer) == old @ledger.purse(:dealer) - @round.sum(payment => payment.coins)
  claim every other: Person {
    other == :dealer or @ledger.purse(other) == old @ledger.purse(other)
  }

  for taken in 0..things_per_round {
    invariant @round.size == taken
    invariant @minute == old @minute and only_others_acted(old self, self)
    invariant only_she_acted(old self, self)
    invariant took_the_cheapest(self)

    thing = @cheapest_for_a_stranger() else return
    coins = @stranger_price(thing, @minute)
    if coins > @ledger.purse(:dealer) { return }

    payment = Payment { payer: :dealer, thing, coins, minute: @minute }
    @amos_sells(payment)
    @round.push(payment)
  }
}

// He honors his offers, so a stranger can't have what's held. A tie goes to the earlier thing.
fn Sale.cheapest_for_a_stranger(self) -> Thing? {
  proved require @minute == round_minute
  claim if result is some(thing) { is_open_to_her(self, thing) }
  claim every other: Thing {
    if is_open_to_her(self, other) {
      result is some(thing)
        and (stranger_pays(self, thing, stated_round_minute), Int(thing))
          <= (stranger_pays(self, other, stated_round_minute), Int(other))
    }
  }

  @things_in(:lawn)
    .filter(thing => not @is_dear(thing) and @offer(thing) is none)
    .min_by(thing => (@stranger_price(thing, @minute), Int(thing)))
}
