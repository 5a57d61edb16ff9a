// What passes between the player and Amos: his price, his stories, his offers, and what he sells.
part of sale

const trust_for_giving_back = 3

// With this much trust, he sells even what is too dear, if he likes what it will be used for.
pub const trust_to_let_go = 10

pub fn Sale.price(self, thing: Thing) -> Price {
  price.price(thing.tag, @minute, @trust, thing.feeling(@told))
}

pub fn Sale.is_dear(self, thing: Thing) -> Bool { thing.feeling(@told) >= thing.dear_at }

// Whether he would sell this to the player.
pub fn Sale.will_part_with(self, thing: Thing) -> Bool {
  not @is_dear(thing) or (@lot(thing).use == :fond and @trust >= trust_to_let_go)
}

// His offer on this thing, if it's unsold and the deadline hasn't passed.
pub fn Sale.offer(self, thing: Thing) -> Offer? {
  offer = try @lot(thing).offer
  if @place(thing) == :lawn and @minute <= offer.until { offer } else { none }
}

// What the player would pay for this right now, which is the lower of his price and his offer.
pub fn Sale.cost(self, thing: Thing) -> Coins {
  asking = @price(thing).total
  if @offer(thing) is some(offer) { min(offer.coins, asking) } else { asking }
}

// What he would say to a bid. He never goes back up from an offer that still stands.
pub fn Sale.reply(self, thing: Thing, bid: Bid) -> Reply {
  if bid >= @cost(thing) { return :accepted(@cost(thing)) }
  match haggling.reply(@price(thing).total, @lot(thing).use, bid) {
    :countered(coins) => :countered(min(coins, @cost(thing)))
    reply => reply
  }
}

fn Sale.player_asks(edit self, thing: Thing) {
  claim every other: Thing { other.feeling(@told) >= other.feeling(old @told) }

  @told.push(thing)
  @change_trust(trust_for_asking)
}

fn Sale.player_names_use(edit self, thing: Thing, use: Use) {
  proved require @lot(thing).is_at_hand()
  claim @broken_word() == old @broken_word()

  @lots[Int(thing)].use = use
  @change_trust(use.trust)
}

// An insult gets no offer, and leaves an earlier one as it was.
fn Sale.player_bids(edit self, thing: Thing, bid: Bid) {
  if offered(@reply(thing, bid)) is some(coins) {
    @lots[Int(thing)].offer = Offer { coins, until: deadline(@minute) }
  } else {
    @change_trust(trust_for_an_insult)
  }

  @lots[Int(thing)].bids += 1
}

// The time that he holds a thing for is counted from the end of the haggling.
fn deadline(bid_at: Minute) -> Minute { clock.after(bid_at, minutes_to_bid + minutes_held) }

fn Sale.amos_sells(edit self, payment: Payment) {
  proved require @place(payment.thing) == :lawn and payment.coins <= @ledger.purse(payment.payer)

  @lots[Int(payment.thing)].place = :home(payment.payer)
  @lots[Int(payment.thing)].waiting = none
  @ledger.pay(payment)
}

// It's a gift, so the player's money stays in the tin.
fn Sale.player_gives_back(edit self, thing: Thing) {
  proved require @place(thing) == :home(:you)

  @lots[Int(thing)].place = :home(:amos)
  @change_trust(trust_for_giving_back)
}

fn Sale.change_trust(edit self, change: Int) { @trust = (@trust + change).clamp(0, full_trust) }
