// One afternoon's sale. `play` is the only way to change it.
import ./claims/goodbye { could_be_present, is_cleared, is_given, names_had_their_turn }
import ./claims/last_round {
  is_open_to_her, only_she_acted, others_went_first, round_is_settled, took_all_she_could,
  took_the_cheapest,
}
import ./claims/names { names_are_earned, names_are_settled, paid_by_names, was_called }
import ./claims/other_buyers {
  has_decided, offers_are_kept, only_others_acted, only_visitors_acted, paid_in_turn,
  visits_are_settled,
}
import ./claims/vocabulary { second_look, stated_round_minute, stranger_pays, was_held_at }
import ./clock { Minute, sundown }
import ./haggling { Bid, Offer, Reply, bids_per_thing, minutes_held, offered, trust_for_an_insult }
import ./ledger { Deal, Ledger, Payment }
import ./lot { Lot, Place, Use }
import ./money { Coins }
import ./moves { Move, Refusal, minutes_for, minutes_to_bid }
import ./people { Person }
import ./price { Price, Trust, full_trust, trust_for_asking }
import ./things { Need, Thing, thing_count }
import ./visits { Name, Visit, name_behind, round_minute, things_per_round }

const first_trust = 2
const trust_for_giving_back = 3
const trust_for_selling_to_other = -2
const trust_for_a_broken_word = -6

// With this much trust, he sells even what is too dear, if he likes what it will be used for.
pub const trust_to_let_go = 10

// With this much, he makes the player a present of something when they say goodbye.
pub const trust_for_a_present = 17

pub type Sale {
  pub readonly minute: Minute,
  pub readonly trust: Trust,
  pub readonly told: List<Thing>,  // These are the things whose stories he has told, in order.
  pub readonly ledger: Ledger,
  pub readonly visits: List<Visit>,
  pub readonly round: List<Payment>,  // These are the payments that were for Mrs. Vance's round.
  pub readonly is_over: Bool,
  lots: List<Lot>,  // There is one for each thing, in the order of Thing's cases.
} where lots.size == thing_count
  // Nothing is on the curb until the sale is over, and nothing is left on the lawn afterward.
  claim every thing: Thing {
    @lots[Int(thing)].place != if @is_over { Place.lawn } else { Place.curb }
  }
  // No deadline is later than a new offer's would be, so a second bid can't shorten the first
  // offer.
  claim every thing: Thing {
    if @lots[Int(thing)].offer is some(offer) { offer.until <= deadline(@minute) }
  }
  // A name is another buyer's, on an unsold thing that was held, and it never outlasts its minute.
  claim every thing: Thing {
    if @lots[Int(thing)].waiting is some(buyer) {
      buyer is :dealer | :nurse | :boy
        and @lots[Int(thing)].place == :lawn
        and @lots[Int(thing)].offer is not none
        and if second_look(@lots[Int(thing)]) is some(minute) { @minute < minute }
    }
  }
  // Whatever has been paid for is with its last buyer, unless the player gave it back.
  claim every payment in @ledger.payments {
    is_with(@lots, payment.thing, payment.payer)
      or any deal in @ledger.deals { deal.thing == payment.thing }
  }
  claim every deal in @ledger.deals { is_with(@lots, deal.thing, deal.buyer) }
  // A deal is between the player and another buyer, and its seller had bought the thing from Amos.
  claim every deal in @ledger.deals {
    (deal.seller, deal.buyer) is (:you, :dealer | :nurse | :boy) | (:dealer | :nurse | :boy, :you)
      and any payment in @ledger.payments {
        payment.thing == deal.thing and payment.payer == deal.seller
      }
  }
  // Whatever is in a buyer's home was paid for, apart from one thing that the player may leave
  // with.
  claim every thing: Thing {
    if is_unpaid(@lots, @ledger, thing) {
      @is_over
        and @lots[Int(thing)].place == :home(:you)
        and every other: Thing { other == thing or not is_unpaid(@lots, @ledger, other) }
    }
  }
  // Amos is paid for nothing twice, and nothing is in two deals.
  claim every later in 0..@ledger.payments.size {
    every earlier in 0..later {
      @ledger.payments[earlier].thing != @ledger.payments[later].thing
    }
  }
  claim every later in 0..@ledger.deals.size {
    every earlier in 0..later { @ledger.deals[earlier].thing != @ledger.deals[later].thing }
  }
  // Mrs. Vance's round is at 6:45, and takes three things at most.
  claim @round.size <= if @minute < stated_round_minute { 0 } else { 3 }
  claim every payment in @round {
    payment.payer == :dealer and payment.minute == stated_round_minute
  }

spec fn is_with(lots: [Lot], thing: Thing, buyer: Person) -> Bool {
  lots[Int(thing)].place == :home(buyer)
    or (buyer == :you and lots[Int(thing)].place == :home(:amos))
}

// Whether a buyer has this thing without having paid for it.
spec fn is_unpaid(lots: [Lot], ledger: Ledger, thing: Thing) -> Bool {
  lots[Int(thing)].place is :home(person)
    and person != :amos
    and not ledger.payments.any(payment => payment.thing == thing and payment.payer == person)
    and not ledger.deals.any(deal => deal.thing == thing and deal.buyer == person)
}

pub fn Sale.new(take visits: List<Visit>) -> Sale {
  Sale {
    minute: 0,
    trust: first_trust,
    told: [],
    ledger: Ledger(),
    visits,
    round: [],
    is_over: false,
    lots: List.filled(thing_count, Lot {}),
  }
}

pub fn Sale.lot(self, thing: Thing) -> Lot { @lots[Int(thing)] }

pub fn Sale.place(self, thing: Thing) -> Place { @lots[Int(thing)].place }

pub fn Sale.things_in(self, place: Place) -> List<Thing> {
  claim every thing: Thing { result.has(thing) == (@place(thing) == place) }

  Thing.all.filter(thing => @place(thing) == place)
}

// His present is the only thing that the player can have without paying for it.
pub fn Sale.present_given(self) -> Thing? {
  claim every thing: Thing { (result == thing) == is_unpaid(@lots, @ledger, thing) }

  @things_in(:home(:you)).first_where(thing => @ledger.payment_for(thing) is none)
}

pub fn Sale.needs_met(self) -> List<Need> {
  owned = @things_in(:home(:you))
  Need.all.filter(need => owned.any(thing => thing.need == need))
}

pub fn Sale.purse(self) -> Coins { @ledger.purse(:you) }

pub fn Sale.price(self, thing: Thing) -> Price {
  price.price(thing.tag, @minute, @trust, thing.feeling(@told))
}

pub fn Sale.is_dear(self, thing: Thing) -> Bool { thing.feeling(@told) >= thing.dear_at }

// Whether he would sell this to the player.
pub fn Sale.will_part_with(self, thing: Thing) -> Bool {
  not @is_dear(thing) or (@lot(thing).use == :fond and @trust >= trust_to_let_go)
}

// His offer on this thing, if it's unsold and the deadline hasn't passed.
pub fn Sale.offer(self, thing: Thing) -> Offer? {
  offer = try @lot(thing).offer
  if @place(thing) == :lawn and @minute <= offer.until { offer } else { none }
}

// What the player would pay for this right now, which is the lower of his price and his offer.
pub fn Sale.cost(self, thing: Thing) -> Coins {
  asking = @price(thing).total
  if @offer(thing) is some(offer) { min(offer.coins, asking) } else { asking }
}

// What he would say to a bid. He never goes back up from an offer that still stands.
pub fn Sale.reply(self, thing: Thing, bid: Bid) -> Reply {
  if bid >= @cost(thing) { return :accepted(@cost(thing)) }
  match haggling.reply(@price(thing).total, @lot(thing).use, bid) {
    :countered(coins) => :countered(min(coins, @cost(thing)))
    reply => reply
  }
}

// Whose name is on this thing, and when they will decide. That follows the offer if it's renewed.
pub fn Sale.name_on(self, thing: Thing) -> Name? {
  name_behind(try @lot(thing).offer, try @lot(thing).waiting)
}

// The other buyers are strangers, so they get the hour and the memories but none of his trust.
fn Sale.stranger_price(self, thing: Thing, minute: Minute) -> Coins {
  price.price(thing.tag, minute, 0, thing.feeling(@told)).total
}

// The deal that another buyer would make in this thing right now, if there were the time and the
// money.
pub fn Sale.deal_on_offer(self, thing: Thing) -> Deal? {
  if @ledger.deal_in(thing) is not none { return none }
  match @place(thing) {
    :home(:you) => {
      visit = try @visits.first_where(visit => visit.thing == thing and visit.arrives <= @minute)
      Deal {
        seller: :you,
        buyer: visit.buyer,
        thing,
        coins: @stranger_price(thing, @minute),
        minute: @minute,
      }
    }
    :home(seller) if seller != :amos => {
      paid = (try @ledger.payment_for(thing)).coins
      coins = if @story_moves(seller, thing) { paid / 2 } else { paid * 3 / 2 }
      Deal { seller, buyer: :you, thing, coins, minute: @minute }
    }
    else => none
  }
}

// The player passes on a thing's story, if they've heard it, to whoever they're buying it from.
pub fn Sale.story_moves(self, seller: Person, thing: Thing) -> Bool {
  @told.has(thing) and seller.is_moved_by_stories()
}

fn Sale.deal_refusal(self, thing: Thing) -> Refusal? {
  if @ledger.deal_in(thing) is not none { return :already_done }
  deal = @deal_on_offer(thing) else return :unwanted
  if deal.coins > @ledger.purse(deal.buyer) { :too_poor } else { none }
}

// The player gave their word on a thing if the use that they named for it moved him.
pub fn Sale.has_word_on(self, thing: Thing) -> Bool { @lot(thing).use == :fond }

pub fn Sale.trust_for_selling_to_other(self, thing: Thing) -> Int {
  if @has_word_on(thing) { trust_for_a_broken_word } else { trust_for_selling_to_other }
}

// The first thing that the player sold in spite of their word.
pub fn Sale.broken_word(self) -> Thing? {
  @ledger.deals.first_where(deal => deal.seller == :you and @has_word_on(deal.thing))?.thing
}

// Why this move can't be made, or none if it can.
pub fn Sale.refusal(self, move: Move) -> Refusal? {
  if @is_over { return :closed }
  if @minute == sundown and minutes_for(move) > 0 { return :too_late }

  match move {
    :ask(thing) | :tell(thing, _) if not @lot(thing).is_at_hand() => :gone
    :ask(thing) if @told.has(thing) => :already_done
    :tell(thing, _) if @lot(thing).use is not none => :already_done
    :bid(thing, _) | :buy(thing) if @place(thing) != :lawn => :gone
    :bid(thing, _) if not @will_part_with(thing) => :too_dear
    :bid(thing, _) if @lot(thing).bids >= bids_per_thing => :already_done
    :bid(_, bid) if bid > @purse() => :too_poor
    :buy(thing) if @offer(thing) is none and not @will_part_with(thing) => :too_dear
    :buy(thing) if @cost(thing) > @purse() => :too_poor
    :give_back(thing) | :sell_to_other(thing) if @place(thing) != :home(:you) => :gone
    :give_back(thing) if not @told.has(thing) => :unheard
    :buy_from_other(thing) if @place(thing) is not :home(:dealer | :nurse | :boy) => :gone
    :sell_to_other(thing) | :buy_from_other(thing) => @deal_refusal(thing)
    :say_goodbye if @minute < sundown => :too_early
    else => none
  }
}

spec fn is_handover(move: Move, thing: Thing) -> Bool {
  move == :give_back(thing) or move == :sell_to_other(thing) or move == :buy_from_other(thing)
}

spec fn offer_is_no_worse(before: Sale, now: Sale, thing: Thing) -> Bool {
  if before.offer(thing) is some(offer) {
    now.lot(thing).offer is some(kept) and kept.coins <= offer.coins and kept.until >= offer.until
  }
}

pub fn Sale.play(edit self, move: Move) {
  claim fails == (old @refusal(move) is not none)
  claim if fails { identical(self, old self) }

  // Once a thing has left the lawn it stays where it is, unless the player gives it back or deals
  // in it.
  claim every thing: Thing {
    old @place(thing) == :lawn or is_handover(move, thing) or @place(thing) == old @place(thing)
  }

  // If the player doesn't move a thing, only another buyer can, and only if it isn't too dear.
  claim every thing: Thing {
    move == :say_goodbye
      or move == :buy(thing)
      or is_handover(move, thing)
      or @place(thing) == old @place(thing)
      or (@place(thing) is :home(:dealer | :nurse | :boy) and not @is_dear(thing))
  }

  // Even at the goodbye, what's too dear goes only to Amos or the player.
  claim every thing: Thing {
    if old @place(thing) == :lawn and (old @is_dear(thing) or @is_dear(thing)) {
      @place(thing) is :lawn | :home(:amos | :you)
    }
  }

  // Nobody else takes a thing while it's held.
  claim every thing: Thing {
    move == :say_goodbye
      or move == :buy(thing)
      or is_handover(move, thing)
      or @place(thing) == old @place(thing)
      or not was_held_at(self, thing, @minute)
  }

  // A thing that's given back goes to Amos, and one that's in a deal never does.
  claim every thing: Thing {
    if succeeds and (is_handover(move, thing) or move == :buy(thing)) {
      (@place(thing) == :home(:amos)) == (move == :give_back(thing))
        and old @place(thing) != :home(:amos)
    }
  }

  // Only naming a thing's use sets it.
  claim every thing: Thing {
    @lot(thing).use
      == if succeeds and move is :tell(named, use) and named == thing {
        some(use)
      } else {
        old @lot(thing).use
      }
  }

  // Only a bid on a thing touches its offer, or its count of bids.
  claim every thing: Thing {
    (move is :bid(wanted, _) and wanted == thing)
      or (@lot(thing).offer == old @lot(thing).offer and @lot(thing).bids == old @lot(thing).bids)
  }

  claim every thing: Thing { offer_is_no_worse(old self, self, thing) }
  claim visits_are_settled(old self, self)
  claim if succeeds and move == :say_goodbye {
    every thing: Thing { is_cleared(old self, self, thing) }
  }

  if @refusal(move) is some(refusal) { fail refusal }
  @player_acts(move)
  spec start = self
  @pass_time(clock.after(@minute, minutes_for(move)))

  prove if move == :say_goodbye { @lots == start.lots }
}

// Where a move can put a thing as it starts.
spec fn is_moved_by(move: Move, before: Sale, now: Sale, thing: Thing) -> Bool {
  (from, to) = (before.place(thing), now.place(thing))
  if move == :buy(thing) {
    from == :lawn and to == :home(:you)
  } else if move == :give_back(thing) {
    from == :home(:you) and to == :home(:amos)
  } else if is_handover(move, thing) {
    from is :home(:you | :dealer | :nurse | :boy) and to is :home(:you | :dealer | :nurse | :boy)
  } else if move == :say_goodbye and from == :lawn {
    to != :lawn and (not now.is_dear(thing) or to is :home(:amos | :you))
  } else {
    to == from
  }
}

// This is all that the player does, which takes effect as the move starts.
fn Sale.player_acts(edit self, move: Move) {
  proved require @refusal(move) is none
  claim every thing: Thing { offer_is_no_worse(old self, self, thing) }
  claim move is :buy(_) | :buy_from_other(_) or @purse() >= old @purse()
  claim move is :sell_to_other(_) or @purse() <= old @purse()
  claim @minute == old @minute and @visits == old @visits
  claim every thing: Thing { is_moved_by(move, old self, self, thing) }
  claim every thing: Thing { not old @is_dear(thing) or @is_dear(thing) }
  claim every thing: Thing {
    @lot(thing).use
      == if move is :tell(named, use) and named == thing { some(use) } else { old @lot(thing).use }
  }

  claim every thing: Thing {
    (move is :bid(wanted, _) and wanted == thing)
      or (@lot(thing).offer == old @lot(thing).offer and @lot(thing).bids == old @lot(thing).bids)
  }

  claim @broken_word()
    == if old @broken_word() is none and move is :sell_to_other(thing) and old @has_word_on(thing) {
      some(thing)
    } else {
      old @broken_word()
    }

  match move {
    :ask(thing) => @player_asks(thing)
    :tell(thing, use) => @player_names_use(thing, use)
    :bid(thing, bid) => @player_bids(thing, bid)
    :buy(thing) => @amos_sells(Payment { payer: :you, thing, coins: @cost(thing), minute: @minute })
    :give_back(thing) => @player_gives_back(thing)
    :sell_to_other(thing) | :buy_from_other(thing) => @player_deals(thing)
    :wait => {}
    :say_goodbye => @player_says_goodbye()
  }
}

// The sale once a move has started, and before any of its time has passed. Only proofs use this.
pub fn started(sale: Sale, move: Move) -> Sale {
  var start = sale
  if start.refusal(move) is none { start.player_acts(move) }
  start
}

// The clock goes a minute at a time, so that a buyer spends their money in the order that they
// decide.
fn Sale.pass_time(edit self, end: Minute) {
  proved require @minute <= end
  claim @minute == end and only_others_acted(old self, self)
  claim if end == old @minute { @lots == old @lots and @ledger == old @ledger }
  claim offers_are_kept(old self, self)
  claim paid_in_turn(old self, self) and visits_are_settled(old self, self)
  claim names_are_earned(old self, self) and names_are_settled(old self, self)
  claim round_is_settled(old self, self) and others_went_first(old self, self)
  claim @broken_word() == old @broken_word()

  while @minute < end {
    invariant old @minute <= @minute <= end and only_others_acted(old self, self)
    invariant if @minute == old @minute { @lots == old @lots and @ledger == old @ledger }
    invariant offers_are_kept(old self, self)
    invariant paid_in_turn(old self, self)
    invariant visits_are_settled(old self, self)
    invariant names_are_earned(old self, self)
    invariant names_are_settled(old self, self)
    invariant round_is_settled(old self, self)
    invariant others_went_first(old self, self)

    @pass_minute()
  }
}

// Those who have been waiting go first, and Mrs. Vance's round comes last.
fn Sale.pass_minute(edit self) {
  proved require @minute < sundown
  claim @minute == old @minute + 1 and only_others_acted(old self, self)
  claim offers_are_kept(old self, self)
  claim paid_in_turn(old self, self)
  claim visits_are_settled(old self, self)
  claim names_are_earned(old self, self)
  claim names_are_settled(old self, self)
  claim round_is_settled(old self, self) and others_went_first(old self, self)

  @named_buyers_decide(@minute + 1)
  @minute += 1
  prove paid_in_turn(old self, self)
  @visitors_decide()
  prove only_others_acted(old self, self)
  prove paid_in_turn(old self, self)
  prove visits_are_settled(old self, self)
  prove names_are_earned(old self, self)
  if @minute == round_minute { @dealer_makes_round() }
}

// Those who were to decide at this minute do so, or if it's none, those who waited for the goodbye.
fn Sale.named_buyers_decide(edit self, minute: Minute?) {
  claim @minute == old @minute and only_others_acted(old self, self)
  claim paid_by_names(old self, self, minute)
  claim every thing: Thing { was_called(old self, self, thing, minute) }
  claim @broken_word() == old @broken_word()

  for at, thing in Thing.all {
    invariant @minute == old @minute and only_others_acted(old self, self)
    invariant paid_by_names(old self, self, minute)
    invariant every other: Thing {
      if Int(other) < at {
        was_called(old self, self, other, minute)
      } else {
        @lot(other) == old @lot(other)
      }
    }

    if @name_on(thing) is some(name) and name.decides == minute {
      @lots[Int(thing)].waiting = none
      @buyer_tries_to_buy(name.buyer, thing, minute else sundown)
    }
  }
}

// If two buyers came for one thing, which no Saturday's plan has, the first name would stay on it.
fn Sale.visitors_decide(edit self) {
  claim @minute == old @minute and only_others_acted(old self, self)
  claim only_visitors_acted(old self, self)
  claim every visit in @visits { has_decided(self, visit) }

  visits = copy @visits
  for at, visit in visits {
    invariant @minute == old @minute and only_others_acted(old self, self)
    invariant only_visitors_acted(old self, self)
    invariant every earlier in visits[..at] { has_decided(self, earlier) }

    if visit.decides != @minute { continue }
    if @offer(visit.thing) is none {
      @buyer_tries_to_buy(visit.buyer, visit.thing, @minute)
    } else if @lot(visit.thing).waiting is none {
      @lots[Int(visit.thing)].waiting = visit.buyer
    }
  }
}

fn Sale.dealer_makes_round(edit self) {
  proved require @minute == round_minute and @round.is_empty()
  claim @minute == old @minute and only_others_acted(old self, self)
  claim only_she_acted(old self, self)
  claim took_the_cheapest(self) and took_all_she_could(self)

  // Just the prices go from her purse to the tin.
  claim @ledger.tin == old @ledger.tin + @round.sum(payment => payment.coins)
  claim @ledger.purse(:dealer) == old @ledger.purse(:dealer) - @round.sum(payment => payment.coins)
  claim every other: Person {
    other == :dealer or @ledger.purse(other) == old @ledger.purse(other)
  }

  for taken in 0..things_per_round {
    invariant @round.size == taken
    invariant @minute == old @minute and only_others_acted(old self, self)
    invariant only_she_acted(old self, self)
    invariant took_the_cheapest(self)

    thing = @cheapest_for_a_stranger() else return
    coins = @stranger_price(thing, @minute)
    if coins > @ledger.purse(:dealer) { return }

    payment = Payment { payer: :dealer, thing, coins, minute: @minute }
    @amos_sells(payment)
    @round.push(payment)
  }
}

// He honors his offers, so a stranger can't have what's held. A tie goes to the earlier thing.
fn Sale.cheapest_for_a_stranger(self) -> Thing? {
  proved require @minute == round_minute
  claim if result is some(thing) { is_open_to_her(self, thing) }
  claim every other: Thing {
    if is_open_to_her(self, other) {
      result is some(thing)
        and (stranger_pays(self, thing, stated_round_minute), Int(thing))
          <= (stranger_pays(self, other, stated_round_minute), Int(other))
    }
  }

  @things_in(:lawn)
    .filter(thing => not @is_dear(thing) and @offer(thing) is none)
    .min_by(thing => (@stranger_price(thing, @minute), Int(thing)))
}

fn Sale.buyer_tries_to_buy(edit self, buyer: Person, thing: Thing, minute: Minute) {
  if @place(thing) != :lawn or @is_dear(thing) { return }

  coins = @stranger_price(thing, minute)
  if coins <= @ledger.purse(buyer) { @amos_sells(Payment { payer: buyer, thing, coins, minute }) }
}

fn Sale.change_trust(edit self, change: Int) { @trust = (@trust + change).clamp(0, full_trust) }

fn Sale.player_asks(edit self, thing: Thing) {
  claim every other: Thing { other.feeling(@told) >= other.feeling(old @told) }

  @told.push(thing)
  @change_trust(trust_for_asking)
}

fn Sale.player_names_use(edit self, thing: Thing, use: Use) {
  proved require @lot(thing).is_at_hand()
  claim @broken_word() == old @broken_word()

  @lots[Int(thing)].use = use
  @change_trust(use.trust)
}

// An insult gets no offer, and leaves an earlier one as it was.
fn Sale.player_bids(edit self, thing: Thing, bid: Bid) {
  if offered(@reply(thing, bid)) is some(coins) {
    @lots[Int(thing)].offer = Offer { coins, until: deadline(@minute) }
  } else {
    @change_trust(trust_for_an_insult)
  }

  @lots[Int(thing)].bids += 1
}

// The time that he holds a thing for is counted from the end of the haggling.
fn deadline(bid_at: Minute) -> Minute { clock.after(bid_at, minutes_to_bid + minutes_held) }

fn Sale.amos_sells(edit self, payment: Payment) {
  proved require @place(payment.thing) == :lawn and payment.coins <= @ledger.purse(payment.payer)

  @lots[Int(payment.thing)].place = :home(payment.payer)
  @lots[Int(payment.thing)].waiting = none
  @ledger.pay(payment)
}

fn Sale.player_deals(edit self, thing: Thing) {
  proved require @deal_refusal(thing) is none and not @is_over
  claim every other: Thing {
    @lot(other)
      == if other == thing {
        Lot { ..old @lot(thing), place: @place(thing) }
      } else {
        old @lot(other)
      }
  }

  claim @place(thing) is :home(:you | :dealer | :nurse | :boy)
  claim @broken_word()
    == if old @broken_word() is none and old @place(thing) == :home(:you) and @has_word_on(thing) {
      some(thing)
    } else {
      old @broken_word()
    }

  deal = @deal_on_offer(thing) else panic("a deal that isn't on offer is refused")
  @lots[Int(thing)].place = :home(deal.buyer)
  @ledger.settle(deal)
  if deal.seller == :you { @change_trust(@trust_for_selling_to_other(thing)) }
}

// It's a gift, so the player's money stays in the tin.
fn Sale.player_gives_back(edit self, thing: Thing) {
  proved require @place(thing) == :home(:you)

  @lots[Int(thing)].place = :home(:amos)
  @change_trust(trust_for_giving_back)
}

// His present is the unsold thing with the highest tag, of those that the player has a fond use
// for.
pub fn Sale.present(self) -> Thing? {
  claim if result is some(thing) {
    @trust >= trust_for_a_present
      and @broken_word() is none
      and @place(thing) == :lawn
      and @lot(thing).use == :fond
      and every other: Thing {
        @place(other) != :lawn or @lot(other).use != :fond or other.tag <= thing.tag
      }
  }

  claim if result is none and @trust >= trust_for_a_present and @broken_word() is none {
    every thing: Thing { @place(thing) != :lawn or @lot(thing).use != :fond }
  }

  if @trust < trust_for_a_present or @broken_word() is not none { return none }
  @things_in(:lawn).filter(thing => @lot(thing).use == :fond).max_by(thing => thing.tag)
}

// Apart from his present, he keeps what has become too dear, and the rest goes to the curb.
fn Sale.last_place(self, thing: Thing, present: Thing?) -> Place {
  if @place(thing) != :lawn { return @place(thing) }
  if present == thing { return :home(:you) }
  if @is_dear(thing) { :home(:amos) } else { :curb }
}

// Those who are waiting decide first, so he chooses his present from what they leave.
fn Sale.player_says_goodbye(edit self) {
  proved require @minute == sundown and not @is_over
  claim @told == old @told and @minute == old @minute
  claim names_had_their_turn(old self, self)
  claim @broken_word() == old @broken_word()
  claim every thing: Thing {
    if old @place(thing) == :lawn and old @is_dear(thing) { @place(thing) is :home(:amos | :you) }
  }

  claim every thing: Thing { is_cleared(old self, self, thing) }

  claim every thing: Thing {
    @lot(thing) == Lot { ..old @lot(thing), place: @place(thing), waiting: none }
      and (old @place(thing) == :lawn or @place(thing) == old @place(thing))
  }

  claim every thing: Thing {
    (@present_given() == thing) == is_given(old self, self, thing)
  }

  claim every thing: Thing {
    if could_be_present(old self, self, thing) {
      @present_given() is some(given)
        and could_be_present(old self, self, given)
        and thing.tag <= given.tag
    }
  }

  claim if @present_given() is some(given) { could_be_present(old self, self, given) }

  @named_buyers_decide(none)
  spec called = self
  @amos_clears_lawn()

  prove every thing: Thing {
    could_be_present(old self, self, thing)
      == (called.trust >= 17
        and called.broken_word() is none
        and called.place(thing) == :lawn
        and called.lot(thing).use == :fond)
  }
}

fn Sale.amos_clears_lawn(edit self) {
  proved require every thing: Thing { @lot(thing).waiting is none }
  proved require not @is_over
  claim @present_given() == old @present()
  claim every thing: Thing { @place(thing) == old @last_place(thing, old @present()) }
  claim every thing: Thing {
    @lot(thing) == Lot { ..old @lot(thing), place: @place(thing) }
  }

  present = @present()
  @lots = Thing.all.map(thing => Lot { ..@lot(thing), place: @last_place(thing, present) })
  @is_over = true
}
