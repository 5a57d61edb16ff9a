// The figures that README.md gives, proved for every sale and every move. They're written out here,
// and not imported, so that a slip in one of the code's constants can't change both.
import ./claims/vocabulary {
  his_price, is_insult, lets_go, owed, played, stated_sundown, stories_about, stranger_pays,
}
import ./haggling { Bid }
import ./ledger { Payment }
import ./lot { Lot }
import ./moves { Move }
import ./people { Person }
import ./sale { Sale }
import ./things { Thing }
import ./visits { Visit }

pub proof fn the_price_is_as_stated(sale: Sale, thing: Thing) {
  claim sale.price(thing).total == his_price(sale, thing)
}

pub proof fn the_day_opens(visits: List<Visit>) {
  spec sale = Sale(visits)
  claim sale.minute == 0 and sale.trust == 2 and sale.purse() == 30 * 4
  claim sale.told.is_empty() and sale.ledger.payments.is_empty() and not sale.is_over
  claim sale.ledger.deals.is_empty() and sale.broken_word() is none
  claim sale.visits == visits
  claim every thing: Thing {
    sale.lot(thing) == Lot { place: :lawn, use: none, bids: 0, offer: none, waiting: none }
  }
}

// His trust changes only by what the player does, and stays between 0 and 20.
pub proof fn trust_is_as_stated(sale: Sale, move: Move) {
  require sale.refusal(move) is none

  spec change = match move {
    :ask(_) => 1
    :tell(_, :fond) => 2
    :tell(_, :plain) => 0
    :tell(_, :sore) => -3
    :bid(thing, bid) => if is_insult(sale, thing, bid) { -2 } else { 0 }
    :give_back(_) => 3
    :sell_to_other(thing) => if sale.lot(thing).use == :fond { -6 } else { -2 }
    :buy(_) | :buy_from_other(_) | :wait | :say_goodbye => 0
  }

  claim played(sale, move).trust == max(0, min(sale.trust + change, 20))
}

// The clock moves only when the player does, and stops at sundown.
pub proof fn time_is_as_stated(sale: Sale, move: Move) {
  require sale.refusal(move) is none

  spec minutes = match move {
    :ask(_) | :wait => 20
    :bid(_, _) | :sell_to_other(_) | :buy_from_other(_) => 10
    :tell(_, _) => 5
    :buy(_) | :give_back(_) | :say_goodbye => 0
  }

  claim played(sale, move).minute == min(sale.minute + minutes, stated_sundown)
  claim played(sale, move).is_over == (move == :say_goodbye)
}

// The stories that count are just those that the player has asked for.
pub proof fn stories_are_those_asked_for(sale: Sale, move: Move) {
  require sale.refusal(move) is none
  claim played(sale, move).told == if move is :ask(thing) { sale.told + [thing] } else { sale.told }
}

// The least that he would take for a thing, from his price and the use that the player named.
spec fn lowest_price(sale: Sale, thing: Thing) -> Int {
  percent = match sale.lot(thing).use {
    some(:fond) => 30
    some(:sore) => 0
    some(:plain) | none => 15
  }

  his_price(sale, thing) - his_price(sale, thing) * percent / 100
}

// Short of an insult, he takes any bid that's high enough, and otherwise names more, but never more
// than was owed. He holds that for 40 minutes after the 10 that haggling takes.
pub proof fn haggling_is_as_stated(sale: Sale, thing: Thing, bid: Bid) {
  require sale.refusal(:bid(thing, bid)) is none and not is_insult(sale, thing, bid)

  spec made = played(sale, :bid(thing, bid)).offer(thing)
  spec least = min(lowest_price(sale, thing), owed(sale, thing))
  claim made is some(offer)
    and offer.until == min(sale.minute + 10 + 40, stated_sundown)
    and least <= offer.coins <= owed(sale, thing)
    and (bid < least or offer.coins == min(bid, owed(sale, thing)))
}

// An insult makes no offer. An earlier one keeps its amount and its deadline, and lapses on time.
pub proof fn an_insult_is_as_stated(sale: Sale, thing: Thing, bid: Bid) {
  require sale.refusal(:bid(thing, bid)) is none

  spec next = played(sale, :bid(thing, bid))
  spec still_stands = sale.offer(thing) is some(offer) and next.minute <= offer.until
  claim (sale.reply(thing, bid) == :insulted) == is_insult(sale, thing, bid)
  claim if is_insult(sale, thing, bid) {
    next.offer(thing) == if still_stands { sale.offer(thing) } else { none }
  }
}

// Only a bid on a thing makes or changes his offer on it, and no offer outlasts its deadline.
pub proof fn only_bids_get_offers(sale: Sale, move: Move, thing: Thing) {
  spec next = played(sale, move)
  spec is_bid = sale.refusal(move) is none and move is :bid(wanted, _) and wanted == thing
  claim next.lot(thing).bids == sale.lot(thing).bids + if is_bid { 1 } else { 0 }
  claim if next.offer(thing) is some(offer) {
    next.minute <= offer.until and (is_bid or sale.offer(thing) == offer)
  }
}

pub proof fn buying_is_as_stated(sale: Sale, thing: Thing) {
  require sale.refusal(:buy(thing)) is none

  spec next = played(sale, :buy(thing))
  claim next.place(thing) == :home(:you) and next.purse() == sale.purse() - owed(sale, thing)
  claim next.ledger.payment_for(thing) is some(payment)
    and payment.payer == :you
    and payment.coins == owed(sale, thing)
    and payment.minute == sale.minute
}

// This says just which moves are allowed, so the other claims can't be met by refusing too much.
pub proof fn moves_are_as_stated(sale: Sale, move: Move) {
  spec has_time = sale.minute < stated_sundown
  spec is_allowed = match move {
    :ask(thing) => has_time and is_at_hand(sale, thing) and not sale.told.has(thing)
    :tell(thing, _) => has_time and is_at_hand(sale, thing) and sale.lot(thing).use is none
    :bid(thing, bid) =>
      has_time and is_for_sale(sale, thing) and sale.lot(thing).bids < 2 and bid <= sale.purse()
    :buy(thing) => (is_for_sale(sale, thing) or sale.offer(thing) is not none)
      and owed(sale, thing) <= sale.purse()
    :give_back(thing) => sale.place(thing) == :home(:you) and sale.told.has(thing)
    :sell_to_other(thing) => has_time
      and sale.place(thing) == :home(:you)
      and is_undealt(sale, thing)
      and who_came_for(sale, thing) is some(buyer)
      and stranger_pays(sale, thing, sale.minute) <= sale.ledger.purse(buyer)
    :buy_from_other(thing) => has_time
      and sale.place(thing) is :home(:dealer | :nurse | :boy)
      and is_undealt(sale, thing)
      and sale.ledger.payment_for(thing) is some(payment)
      and their_price(sale, payment) <= sale.purse()
    :wait => has_time
    :say_goodbye => not has_time
  }

  claim (sale.refusal(move) is none) == (is_allowed and not sale.is_over)
}

pub spec fn is_undealt(sale: Sale, thing: Thing) -> Bool {
  every deal in sale.ledger.deals { deal.thing != thing }
}

pub spec fn who_came_for(sale: Sale, thing: Thing) -> Person? {
  sale.visits.first_where(visit => visit.thing == thing and visit.arrives <= sale.minute)?.buyer
}

// What another buyer asks for a thing that they made this payment for.
pub spec fn their_price(sale: Sale, payment: Payment) -> Int {
  is_moved = sale.told.has(payment.thing) and payment.payer != :dealer
  payment.coins * (if is_moved { 50 } else { 150 }) / 100
}

spec fn is_at_hand(sale: Sale, thing: Thing) -> Bool { sale.place(thing) is :lawn | :home(:you) }

spec fn is_for_sale(sale: Sale, thing: Thing) -> Bool {
  sale.place(thing) == :lawn
    and (stories_about(thing, sale.told) < thing.dear_at or lets_go(sale, thing))
}
