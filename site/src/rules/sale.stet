// One afternoon's sale. `play` is the only way to change it.
import ./clock { Minute, sundown }
import ./haggling { Bid, Offer, Reply, bids_per_thing, minutes_held, offered, trust_for_an_insult }
import ./ledger { Deal, Ledger, Payment }
import ./lot { Lot, Place, Use }
import ./money { Coins }
import ./moves { Move, Refusal, minutes_for, minutes_to_bid }
import ./people { Person }
import ./price { Price, Trust, full_trust, trust_for_asking }
import ./things { Need, Thing, thing_count }
import ./visits { Name, Visit, name_behind }

const first_trust = 2
const trust_for_giving_back = 3
const trust_for_selling = -2
const trust_for_a_broken_word = -6

// With this much trust, he sells even what is too dear, if he likes what it will be used for.
pub const trust_to_let_go = 10

// With this much, he makes the player a present of something when they say goodbye.
pub const trust_for_a_present = 17

pub type Sale {
  pub readonly minute: Minute,
  pub readonly trust: Trust,
  pub readonly told: List<Thing>,  // These are the things whose stories he has told, in order.
  pub readonly ledger: Ledger,
  pub readonly visits: List<Visit>,
  pub readonly is_over: Bool,
  lots: List<Lot>,  // There is one for each thing, in the order of Thing's cases.
} where lots.size == thing_count
  // Nothing is on the curb until the sale is over, and nothing is left on the lawn afterward.
  claim every thing: Thing {
    @lots[Int(thing)].place != if @is_over { Place.lawn } else { Place.curb }
  }
  // No deadline is later than a new offer's would be, so a second bid can't shorten the first
  // offer.
  claim every thing: Thing {
    if @lots[Int(thing)].offer is some(offer) { offer.until <= deadline(@minute) }
  }
  // Whatever has been paid for is with its buyer, unless the player gave it back.
  claim every payment in @ledger.payments {
    @lots[Int(payment.thing)].place == :home(payment.payer)
      or (payment.payer == :you and @lots[Int(payment.thing)].place == :home(:amos))
  }
  // Whatever is in a buyer's home was paid for, apart from one thing that the player may leave
  // with.
  claim every thing: Thing {
    if is_unpaid(@lots, @ledger, thing) {
      @is_over
        and @lots[Int(thing)].place == :home(:you)
        and every other: Thing { other == thing or not is_unpaid(@lots, @ledger, other) }
    }
  }
  // Nothing is paid for twice.
  claim every later in 0..@ledger.payments.size {
    every earlier in 0..later {
      @ledger.payments[earlier].thing != @ledger.payments[later].thing
    }
  }

// Whether a buyer has this thing without having paid for it.
spec fn is_unpaid(lots: [Lot], ledger: Ledger, thing: Thing) -> Bool {
  lots[Int(thing)].place is :home(person)
    and person != :amos
    and not ledger.payments.any(payment => payment.thing == thing and payment.payer == person)
}

pub fn Sale.new(take visits: List<Visit>) -> Sale {
  Sale {
    minute: 0,
    trust: first_trust,
    told: [],
    ledger: Ledger(),
    visits,
    is_over: false,
    lots: List.filled(thing_count, Lot {}),
  }
}

pub fn Sale.lot(self, thing: Thing) -> Lot { @lots[Int(thing)] }

pub fn Sale.place(self, thing: Thing) -> Place { @lots[Int(thing)].place }

pub fn Sale.things_in(self, place: Place) -> List<Thing> {
  claim every thing: Thing { result.has(thing) == (@place(thing) == place) }

  Thing.all.filter(thing => @place(thing) == place)
}

// His present is the only thing that the player can have without paying for it.
pub fn Sale.present_given(self) -> Thing? {
  claim every thing: Thing { (result == thing) == is_unpaid(@lots, @ledger, thing) }

  @things_in(:home(:you)).first_where(thing => @ledger.payment_for(thing) is none)
}

pub fn Sale.needs_met(self) -> List<Need> {
  owned = @things_in(:home(:you))
  Need.all.filter(need => owned.any(thing => thing.need == need))
}

pub fn Sale.purse(self) -> Coins { @ledger.purse(:you) }

pub fn Sale.price(self, thing: Thing) -> Price {
  price.price(thing.tag, @minute, @trust, thing.feeling(@told))
}

pub fn Sale.is_dear(self, thing: Thing) -> Bool { thing.feeling(@told) >= thing.dear_at }

// Whether he would sell this to the player.
pub fn Sale.will_part_with(self, thing: Thing) -> Bool {
  not @is_dear(thing) or (@lot(thing).use == :fond and @trust >= trust_to_let_go)
}

// His offer on this thing, if it's unsold and the deadline hasn't passed.
pub fn Sale.offer(self, thing: Thing) -> Offer? {
  offer = try @lot(thing).offer
  if @place(thing) == :lawn and @minute <= offer.until { offer } else { none }
}

// What the player would pay for this right now, which is the lower of his price and his offer.
pub fn Sale.cost(self, thing: Thing) -> Coins {
  asking = @price(thing).total
  if @offer(thing) is some(offer) { min(offer.coins, asking) } else { asking }
}

// What he would say to a bid. He never goes back up from an offer that still stands.
pub fn Sale.reply(self, thing: Thing, bid: Bid) -> Reply {
  if bid >= @cost(thing) { return :accepted(@cost(thing)) }
  match haggling.reply(@price(thing).total, @lot(thing).use, bid) {
    :countered(coins) => :countered(min(coins, @cost(thing)))
    reply => reply
  }
}

// Whose name is on this thing, and when they will decide. That follows the offer if it's renewed.
pub fn Sale.name_on(self, thing: Thing) -> Name? {
  name_behind(try @lot(thing).offer, try @lot(thing).waiting)
}

// The other buyers are strangers, so they get the hour and the memories but none of his trust.
fn Sale.stranger_price(self, thing: Thing) -> Coins {
  price.price(thing.tag, @minute, 0, thing.feeling(@told)).total
}

// The deal that another buyer would make in this thing right now, if there were the time and the
// money.
pub fn Sale.deal_on_offer(self, thing: Thing) -> Deal? {
  if @ledger.deal_in(thing) is not none { return none }
  match @place(thing) {
    :home(:you) => {
      visit = try @visits.first_where(visit => visit.thing == thing and visit.arrives <= @minute)
      Deal {
        seller: :you,
        buyer: visit.buyer,
        thing,
        coins: @stranger_price(thing),
        minute: @minute,
      }
    }
    :home(seller) if seller != :amos => {
      paid = (try @ledger.payment_for(thing)).coins
      coins = if @story_moves(seller, thing) { paid / 2 } else { paid * 3 / 2 }
      Deal { seller, buyer: :you, thing, coins, minute: @minute }
    }
    else => none
  }
}

// The player passes on a thing's story, if they've heard it, to whoever they're buying it from.
pub fn Sale.story_moves(self, seller: Person, thing: Thing) -> Bool {
  @told.has(thing) and seller.is_moved_by_stories()
}

fn Sale.deal_refusal(self, thing: Thing) -> Refusal? {
  if @ledger.deal_in(thing) is not none { return :already_done }
  deal = @deal_on_offer(thing) else return :unwanted
  if deal.coins > @ledger.purse(deal.buyer) { :too_poor } else { none }
}

// The player gave their word on a thing if the use that they named for it moved him.
pub fn Sale.has_word_on(self, thing: Thing) -> Bool { @lot(thing).use == :fond }

pub fn Sale.trust_for_selling(self, thing: Thing) -> Int {
  if @has_word_on(thing) { trust_for_a_broken_word } else { trust_for_selling }
}

// The first thing that the player sold in spite of their word.
pub fn Sale.broken_word(self) -> Thing? {
  @ledger.deals.first_where(deal => deal.seller == :you and @has_word_on(deal.thing))?.thing
}

// Why this move can't be made, or none if it can.
pub fn Sale.refusal(self, move: Move) -> Refusal? {
  if @is_over { return :closed }
  if @minute == sundown and minutes_for(move) > 0 { return :too_late }

  match move {
    :ask(thing) | :tell(thing, _) if not @lot(thing).is_at_hand() => :gone
    :ask(thing) if @told.has(thing) => :already_done
    :tell(thing, _) if @lot(thing).use is not none => :already_done
    :bid(thing, _) | :buy(thing) if @place(thing) != :lawn => :gone
    :bid(thing, _) if not @will_part_with(thing) => :too_dear
    :bid(thing, _) if @lot(thing).bids >= bids_per_thing => :already_done
    :bid(_, bid) if bid > @purse() => :too_poor
    :buy(thing) if @offer(thing) is none and not @will_part_with(thing) => :too_dear
    :buy(thing) if @cost(thing) > @purse() => :too_poor
    :give_back(thing) | :sell_to_other(thing) if @place(thing) != :home(:you) => :gone
    :give_back(thing) if not @told.has(thing) => :unheard
    :buy_from_other(thing) if @place(thing) is not :home(:dealer | :nurse | :boy) => :gone
    :sell_to_other(thing) | :buy_from_other(thing) => @deal_refusal(thing)
    :say_goodbye if @minute < sundown => :too_early
    else => none
  }
}

pub fn Sale.play(edit self, move: Move) {
  claim fails == (old @refusal(move) is not none)
  claim if fails { identical(self, old self) }

  // Once a thing has left the lawn it stays where it is, unless the player gives it back.
  claim every thing: Thing {
    old @place(thing) == :lawn or move == :give_back(thing) or @place(thing) == old @place(thing)
  }

  // If the player doesn't move a thing, only another buyer can, and only if it isn't too dear.
  claim every thing: Thing {
    move == :say_goodbye
      or move == :buy(thing)
      or move == :give_back(thing)
      or @place(thing) == old @place(thing)
      or (@place(thing) is :home(:dealer | :nurse | :boy) and not @is_dear(thing))
  }

  // Only naming a thing's use sets it.
  claim every thing: Thing {
    @lot(thing).use
      == if succeeds and move is :tell(named, use) and named == thing {
        some(use)
      } else {
        old @lot(thing).use
      }
  }

  // Only a bid on a thing touches its offer, or its count of bids.
  claim every thing: Thing {
    (move is :bid(wanted, _) and wanted == thing)
      or (@lot(thing).offer == old @lot(thing).offer and @lot(thing).bids == old @lot(thing).bids)
  }

  if @refusal(move) is some(refusal) { fail refusal }
  match move {
    :ask(thing) => @hear_story(thing)
    :tell(thing, use) => @name_use(thing, use)
    :bid(thing, bid) => @haggle(thing, bid)
    :buy(thing) => @sell(Payment { payer: :you, thing, coins: @cost(thing), minute: @minute })
    :give_back(thing) => @take_back(thing)
    :sell_to_other(thing) | :buy_from_other(thing) => @make_deal(thing)
    :wait => {}
    :say_goodbye => {
      @call_names(none)
      @clear_lawn()
    }
  }

  @pass_time(clock.after(@minute, minutes_for(move)))
}

// The clock goes a minute at a time, so that a buyer spends their money in the order that they
// decide. Those who have been waiting go first.
fn Sale.pass_time(edit self, end: Minute) {
  proved require @minute <= end

  while @minute < end {
    @minute += 1
    @call_names(@minute)
    @end_visits()
  }
}

// Those who were to decide at this minute do so, or if it's none, those who waited for the goodbye.
fn Sale.call_names(edit self, minute: Minute?) {
  for thing in Thing.all {
    if @name_on(thing) is some(name) and name.decides == minute {
      @lots[Int(thing)].waiting = none
      @try_to_buy(name.buyer, thing)
    }
  }
}

fn Sale.end_visits(edit self) {
  visits = copy @visits
  for visit in visits {
    if visit.decides != @minute { continue }
    if @offer(visit.thing) is none {
      @try_to_buy(visit.buyer, visit.thing)
    } else if @lot(visit.thing).waiting is none {
      @lots[Int(visit.thing)].waiting = visit.buyer
    }
  }
}

fn Sale.try_to_buy(edit self, buyer: Person, thing: Thing) {
  if @place(thing) != :lawn or @is_dear(thing) { return }

  coins = @stranger_price(thing)
  if coins <= @ledger.purse(buyer) {
    @sell(Payment { payer: buyer, thing, coins, minute: @minute })
  }
}

fn Sale.change_trust(edit self, change: Int) { @trust = (@trust + change).clamp(0, full_trust) }

fn Sale.hear_story(edit self, thing: Thing) {
  claim every other: Thing { other.feeling(@told) >= other.feeling(old @told) }

  @told.push(thing)
  @change_trust(trust_for_asking)
}

fn Sale.name_use(edit self, thing: Thing, use: Use) {
  @lots[Int(thing)].use = use
  @change_trust(use.trust)
}

// An insult gets no offer, and leaves an earlier one as it was.
fn Sale.haggle(edit self, thing: Thing, bid: Bid) {
  if offered(@reply(thing, bid)) is some(coins) {
    @lots[Int(thing)].offer = Offer { coins, until: deadline(@minute) }
  } else {
    @change_trust(trust_for_an_insult)
  }

  @lots[Int(thing)].bids += 1
}

// The time that he holds a thing for is counted from the end of the haggling.
fn deadline(bid_at: Minute) -> Minute { clock.after(bid_at, minutes_to_bid + minutes_held) }

fn Sale.sell(edit self, payment: Payment) {
  proved require @place(payment.thing) == :lawn and payment.coins <= @ledger.purse(payment.payer)

  @lots[Int(payment.thing)].place = :home(payment.payer)
  @lots[Int(payment.thing)].waiting = none
  @ledger.pay(payment)
}

fn Sale.make_deal(edit self, thing: Thing) {
  deal = @deal_on_offer(thing) else panic("a deal that isn't on offer is refused")
  @lots[Int(thing)].place = :home(deal.buyer)
  @ledger.settle(deal)
  if deal.seller == :you { @change_trust(@trust_for_selling(thing)) }
}

// It's a gift, so the player's money stays in the tin.
fn Sale.take_back(edit self, thing: Thing) {
  proved require @place(thing) == :home(:you)

  @lots[Int(thing)].place = :home(:amos)
  @change_trust(trust_for_giving_back)
}

// His present is the unsold thing with the highest tag, of those that the player has a fond use
// for.
pub fn Sale.present(self) -> Thing? {
  claim if result is some(thing) { @place(thing) == :lawn and @lot(thing).use == :fond }
  claim if result is none and @trust >= trust_for_a_present and @broken_word() is none {
    every thing: Thing { @place(thing) != :lawn or @lot(thing).use != :fond }
  }

  if @trust < trust_for_a_present or @broken_word() is not none { return none }
  @things_in(:lawn).filter(thing => @lot(thing).use == :fond).max_by(thing => thing.tag)
}

// Apart from his present, he keeps what has become too dear, and the rest goes to the curb.
fn Sale.last_place(self, thing: Thing, present: Thing?) -> Place {
  if @place(thing) != :lawn { return @place(thing) }
  if present == thing { return :home(:you) }
  if @is_dear(thing) { :home(:amos) } else { :curb }
}

fn Sale.clear_lawn(edit self) {
  claim every thing: Thing { @place(thing) == old @last_place(thing, old @present()) }
  claim every thing: Thing {
    @lot(thing) == Lot { ..old @lot(thing), place: @place(thing) }
  }

  present = @present()
  @lots = Thing.all.map(thing => Lot { ..@lot(thing), place: @last_place(thing, present) })
  @is_over = true
}
