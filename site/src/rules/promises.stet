// What the player can count on. Each of these is proved for every sale and every move.
import ./claims/stated_price { a_story_outweighs, never_rises_by_itself }
import ./claims/vocabulary { played }
import ./haggling { Bid, offered }
import ./moves { Move }
import ./passing_time { time_passes }
import ./people { Person }
import ./sale { Sale, started }
import ./terms { time_is_as_stated }
import ./things { Thing }

// A bid that doesn't offend him gets an offer, at the price that he named, which is still open when
// the haggling ends.
pub proof fn a_bid_gets_an_offer(sale: Sale, thing: Thing, bid: Bid) {
  require sale.refusal(:bid(thing, bid)) is none
  claim if offered(sale.reply(thing, bid)) is some(coins) {
    played(sale, :bid(thing, bid)).offer(thing)?.coins == coins
  }

  spec (start, next) = (started(sale, :bid(thing, bid)), played(sale, :bid(thing, bid)))
  time_passes(sale, :bid(thing, bid))
  time_is_as_stated(sale, :bid(thing, bid))
  prove if offered(sale.reply(thing, bid)) is some(coins) {
    start.lot(thing).offer is some(offer) and offer.coins == coins and next.minute <= offer.until
  }
}

// Offending him never gets the player an offer, a lower one or a longer one, on anything.
pub proof fn an_insult_earns_nothing(sale: Sale, thing: Thing, bid: Bid, any_thing: Thing) {
  require sale.reply(thing, bid) == :insulted
  claim if played(sale, :bid(thing, bid)).offer(any_thing) is some(offer) {
    sale.offer(any_thing) == offer
  }

  spec next = played(sale, :bid(thing, bid))
  prove next.lot(any_thing).offer == sale.lot(any_thing).offer
}

// Until its deadline, an offer stands or is bettered, unless the player takes it or leaves.
pub proof fn an_offer_stands(sale: Sale, thing: Thing, move: Move) {
  require move != :buy(thing) and move != :say_goodbye

  spec next = played(sale, move)
  claim if sale.offer(thing) is some(offer) and next.minute <= offer.until {
    next.offer(thing) is some(kept) and kept.coins <= offer.coins and kept.until >= offer.until
  }
}

// A player who has the money can take an offer, and is charged no more than it says.
pub proof fn an_offer_is_honored(sale: Sale, thing: Thing) {
  spec next = played(sale, :buy(thing))
  claim if sale.offer(thing) is some(offer) and offer.coins <= sale.purse() {
    next.place(thing) == :home(:you) and sale.purse() - next.purse() <= offer.coins
  }
}

// Only a question stirs a memory, and it touches just the things that have a part in that memory.
pub proof fn only_questions_stir(sale: Sale, move: Move, thing: Thing) {
  spec is_stirred = sale.refusal(move) is none
    and move is :ask(asked)
    and (asked.memory == thing.memory or asked.memory == thing.echo)
  claim thing.feeling(played(sale, move).told)
    == thing.feeling(sale.told) + if is_stirred { 1 } else { 0 }
}

// A question leaves him asking more for all that it reminds him of, although it takes time and
// earns trust, which both bring a price down.
pub proof fn a_reminder_raises_the_price(sale: Sale, asked: Thing, thing: Thing) {
  require sale.refusal(:ask(asked)) is none
  require asked.memory == thing.memory or asked.memory == thing.echo

  spec next = played(sale, :ask(asked))
  claim next.price(thing).total > sale.price(thing).total

  a_story_outweighs(
    thing.tag,
    sale.minute,
    next.minute,
    sale.trust,
    next.trust,
    thing.feeling(sale.told),
  )
}

// Nothing else puts a price up, unless it costs the player some of his trust.
pub proof fn otherwise_prices_only_fall(sale: Sale, move: Move, thing: Thing) {
  require not (move is :ask(asked) and (asked.memory == thing.memory or asked.memory == thing.echo))

  spec next = played(sale, move)
  claim next.trust < sale.trust or next.price(thing).total <= sale.price(thing).total

  if next.trust >= sale.trust {
    never_rises_by_itself(
      thing.tag,
      sale.minute,
      next.minute,
      sale.trust,
      next.trust,
      thing.feeling(sale.told),
    )
  }
}

// The player loses no money except by buying, gains none except by selling, and loses no thing
// except by selling it or giving it back.
pub proof fn nothing_is_taken_from_you(sale: Sale, move: Move, thing: Thing) {
  claim move is :buy(_) | :buy_from_other(_) or played(sale, move).purse() >= sale.purse()
  claim move is :sell_to_other(_) or played(sale, move).purse() <= sale.purse()
  claim if sale.place(thing) == :home(:you)
      and move != :give_back(thing)
      and move != :sell_to_other(thing) {
    played(sale, move).place(thing) == :home(:you)
  }
}

// What has become too dear never goes to a stranger or to the curb.
pub proof fn what_is_dear_is_safe(sale: Sale, move: Move, thing: Thing) {
  require sale.place(thing) == :lawn and sale.is_dear(thing)
  claim played(sale, move).place(thing) is :lawn | :home(:amos | :you)
}

// The day can always be finished.
pub proof fn the_day_can_end(sale: Sale) {
  require not sale.is_over
  claim played(sale, :wait).minute > sale.minute or played(sale, :say_goodbye).is_over
}

// Once it is, each thing is in one home or on the curb, and nowhere else.
pub proof fn everything_goes(sale: Sale, thing: Thing) {
  require sale.is_over

  spec homes = Person.all.count(person => sale.things_in(:home(person)).has(thing))
  claim homes == if sale.things_in(:curb).has(thing) { 0 } else { 1 }
}
