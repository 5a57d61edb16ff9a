// Bids, insults, and the offers that Amos honors.
import ../haggling { Bid, offered }
import ../moves { Move }
import ../sale { Sale, started }
import ../things { Thing }
import ../visits { Visit }
import ./homes { is_taken }
import ./other_buyers { others_buy_if_they_can, time_passes }
import ./playing { starting_a_move, time_is_as_stated }
import ./vocabulary {
  cannot_buy, his_price, is_insult, new_payments, owed, played, stated_sundown, was_held_at,
}

// The least that he would take for a thing, from his price and the use that the player named.
spec fn lowest_price(sale: Sale, thing: Thing) -> Int {
  percent = match sale.lot(thing).use {
    some(:fond) => 30
    some(:sore) => 0
    some(:plain) | none => 15
  }

  his_price(sale, thing) - his_price(sale, thing) * percent / 100
}

// Short of an insult, he takes any bid that's high enough, and otherwise names more, but never more
// than was owed. He holds that for 40 minutes after the 10 that haggling takes.
pub proof fn haggling_is_as_stated(sale: Sale, thing: Thing, bid: Bid) {
  require sale.refusal(:bid(thing, bid)) is none and not is_insult(sale, thing, bid)

  spec made = played(sale, :bid(thing, bid)).offer(thing)
  spec least = min(lowest_price(sale, thing), owed(sale, thing))
  claim made is some(offer)
    and offer.until == min(sale.minute + 10 + 40, stated_sundown)
    and least <= offer.coins <= owed(sale, thing)
    and (bid < least or offer.coins == min(bid, owed(sale, thing)))

  a_bid_gets_an_offer(sale, thing, bid)
  time_passes(sale, :bid(thing, bid))
  prove made == started(sale, :bid(thing, bid)).lot(thing).offer
}

// A bid that doesn't offend him gets an offer, at the price that he named, which is still open when
// the haggling ends.
pub proof fn a_bid_gets_an_offer(sale: Sale, thing: Thing, bid: Bid) {
  require sale.refusal(:bid(thing, bid)) is none
  claim if offered(sale.reply(thing, bid)) is some(coins) {
    played(sale, :bid(thing, bid)).offer(thing)?.coins == coins
  }

  spec (start, next) = (started(sale, :bid(thing, bid)), played(sale, :bid(thing, bid)))
  time_passes(sale, :bid(thing, bid))
  time_is_as_stated(sale, :bid(thing, bid))
  prove if offered(sale.reply(thing, bid)) is some(coins) {
    start.lot(thing).offer is some(offer) and offer.coins == coins and next.minute <= offer.until
  }
}

// Only a bid on a thing makes or changes his offer on it, and no offer outlasts its deadline.
pub proof fn only_bids_get_offers(sale: Sale, move: Move, thing: Thing) {
  spec next = played(sale, move)
  spec is_bid = sale.refusal(move) is none and move is :bid(wanted, _) and wanted == thing
  claim next.lot(thing).bids == sale.lot(thing).bids + if is_bid { 1 } else { 0 }
  claim if next.offer(thing) is some(offer) {
    next.minute <= offer.until and (is_bid or sale.offer(thing) == offer)
  }
}

// Until its deadline, an offer stands or is bettered, unless the player takes it or leaves.
pub proof fn an_offer_stands(sale: Sale, thing: Thing, move: Move) {
  require move != :buy(thing) and move != :say_goodbye

  spec next = played(sale, move)
  claim if sale.offer(thing) is some(offer) and next.minute <= offer.until {
    next.offer(thing) is some(kept) and kept.coins <= offer.coins and kept.until >= offer.until
  }
}

// A player who has the money can take an offer, and is charged no more than it says.
pub proof fn an_offer_is_honored(sale: Sale, thing: Thing) {
  spec next = played(sale, :buy(thing))
  claim if sale.offer(thing) is some(offer) and offer.coins <= sale.purse() {
    next.place(thing) == :home(:you) and sale.purse() - next.purse() <= offer.coins
  }
}

// Nobody else buys a thing within its offer's deadline, even during a move that runs past it, and
// whoever is waiting. Only the goodbye gives an offer up, and that's in its last minute.
pub proof fn others_wait_out_an_offer(sale: Sale, move: Move) {
  spec next = played(sale, move)
  claim every payment in new_payments(sale, next) {
    if payment.payer != :you and sale.offer(payment.thing) is some(offer) {
      offer.until < payment.minute or (move == :say_goodbye and offer.until == payment.minute)
    }
  }

  if sale.refusal(move) is none and move != :say_goodbye { starting_a_move(sale, move) }
}

// An insult makes no offer. An earlier one keeps its amount and its deadline, and lapses on time.
pub proof fn an_insult_is_as_stated(sale: Sale, thing: Thing, bid: Bid) {
  require sale.refusal(:bid(thing, bid)) is none

  spec next = played(sale, :bid(thing, bid))
  spec still_stands = sale.offer(thing) is some(offer) and next.minute <= offer.until
  claim (sale.reply(thing, bid) == :insulted) == is_insult(sale, thing, bid)
  claim if is_insult(sale, thing, bid) {
    next.offer(thing) == if still_stands { sale.offer(thing) } else { none }
  }
}

// Offending him never gets the player an offer, a lower one or a longer one, on anything.
pub proof fn an_insult_earns_nothing(sale: Sale, thing: Thing, bid: Bid, any_thing: Thing) {
  require sale.reply(thing, bid) == :insulted
  claim if played(sale, :bid(thing, bid)).offer(any_thing) is some(offer) {
    sale.offer(any_thing) == offer
  }

  spec next = played(sale, :bid(thing, bid))
  prove next.lot(any_thing).offer == sale.lot(any_thing).offer
}

// An insult keeps nobody off. Whoever decides during it is turned away only for an earlier offer,
// or because the thing is too dear or costs more than they have.
pub proof fn an_insult_keeps_nobody_off(sale: Sale, bid: Bid, visit: Visit) {
  require sale.visits.has(visit) and is_insult(sale, visit.thing, bid)

  spec thing = visit.thing
  spec next = played(sale, :bid(thing, bid))
  claim if sale.minute < visit.decides <= next.minute and next.place(thing) == :lawn {
    was_held_at(sale, thing, visit.decides) or cannot_buy(next, visit.buyer, thing, visit.decides)
  }

  others_buy_if_they_can(sale, :bid(thing, bid), visit)
  prove next.told == sale.told and next.lot(thing).offer == sale.lot(thing).offer
}

// The rest is what the steps of sale/playing.stet claim, from which the claims above follow.

pub spec fn offers_are_no_worse(before: Sale, now: Sale) -> Bool {
  every thing: Thing {
    if before.offer(thing) is some(offer) {
      now.lot(thing).offer is some(kept) and kept.coins <= offer.coins and kept.until >= offer.until
    }
  }
}

// Only a bid on a thing touches its offer, or its count of bids.
pub spec fn only_bids_touch_offers(before: Sale, now: Sale, move: Move) -> Bool {
  every thing: Thing {
    (move is :bid(wanted, _) and wanted == thing)
      or (now.lot(thing).offer == before.lot(thing).offer
        and now.lot(thing).bids == before.lot(thing).bids)
  }
}

// Nobody else takes a thing while it's held.
pub spec fn holds_are_honored(before: Sale, now: Sale, move: Move) -> Bool {
  every thing: Thing {
    if is_taken(before, now, move, thing) { not was_held_at(now, thing, now.minute) }
  }
}
