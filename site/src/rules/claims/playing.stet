// Which moves are allowed, and what each does to the clock, his trust and what has been said.
import ../ledger { Payment }
import ../lot { Lot }
import ../moves { Move }
import ../sale { Sale, started }
import ../things { Thing }
import ../visits { Visit }
import ./deals { is_undealt, their_price, who_came_for }
import ./vocabulary {
  is_insult, lets_go, owed, played, stated_sundown, stories_about, stranger_pays,
}

pub proof fn the_day_opens(visits: List<Visit>) {
  spec sale = Sale(visits)
  claim sale.minute == 0 and sale.trust == 2 and sale.purse() == 30 * 4
  claim sale.told.is_empty() and sale.ledger.payments.is_empty() and not sale.is_over
  claim sale.ledger.deals.is_empty() and sale.broken_word() is none
  claim sale.visits == visits
  claim every thing: Thing {
    sale.lot(thing) == Lot { place: :lawn, use: none, bids: 0, offer: none, waiting: none }
  }
}

// This says just which moves are allowed, so the other claims can't be met by refusing too much.
pub proof fn moves_are_as_stated(sale: Sale, move: Move) {
  spec has_time = sale.minute < stated_sundown
  spec is_allowed = match move {
    :ask(thing) => has_time and is_at_hand(sale, thing) and not sale.told.has(thing)
    :tell(thing, _) => has_time and is_at_hand(sale, thing) and sale.lot(thing).use is none
    :bid(thing, bid) =>
      has_time and is_for_sale(sale, thing) and sale.lot(thing).bids < 2 and bid <= sale.purse()
    :buy(thing) => (is_for_sale(sale, thing) or sale.offer(thing) is not none)
      and owed(sale, thing) <= sale.purse()
    :give_back(thing) => sale.place(thing) == :home(:you) and sale.told.has(thing)
    :sell_to_other(thing) => has_time
      and sale.place(thing) == :home(:you)
      and is_undealt(sale, thing)
      and who_came_for(sale, thing) is some(buyer)
      and stranger_pays(sale, thing, sale.minute) <= sale.ledger.purse(buyer)
    :buy_from_other(thing) => has_time
      and sale.place(thing) is :home(:dealer | :nurse | :boy)
      and is_undealt(sale, thing)
      and sale.ledger.payment_for(thing) is some(payment)
      and their_price(sale, payment) <= sale.purse()
    :wait => has_time
    :say_goodbye => not has_time
  }

  claim (sale.refusal(move) is none) == (is_allowed and not sale.is_over)
}

spec fn is_at_hand(sale: Sale, thing: Thing) -> Bool { sale.place(thing) is :lawn | :home(:you) }

spec fn is_for_sale(sale: Sale, thing: Thing) -> Bool {
  sale.place(thing) == :lawn
    and (stories_about(thing, sale.told) < thing.dear_at or lets_go(sale, thing))
}

// The clock moves only when the player does, and stops at sundown.
pub proof fn time_is_as_stated(sale: Sale, move: Move) {
  require sale.refusal(move) is none

  spec minutes = match move {
    :ask(_) | :wait => 20
    :bid(_, _) | :sell_to_other(_) | :buy_from_other(_) => 10
    :tell(_, _) => 5
    :buy(_) | :give_back(_) | :say_goodbye => 0
  }

  claim played(sale, move).minute == min(sale.minute + minutes, stated_sundown)
  claim played(sale, move).is_over == (move == :say_goodbye)
}

// His trust changes only by what the player does, and stays between 0 and 20.
pub proof fn trust_is_as_stated(sale: Sale, move: Move) {
  require sale.refusal(move) is none

  spec change = match move {
    :ask(_) => 1
    :tell(_, :fond) => 2
    :tell(_, :plain) => 0
    :tell(_, :sore) => -3
    :bid(thing, bid) => if is_insult(sale, thing, bid) { -2 } else { 0 }
    :give_back(_) => 3
    :sell_to_other(thing) => if sale.lot(thing).use == :fond { -6 } else { -2 }
    :buy(_) | :buy_from_other(_) | :wait | :say_goodbye => 0
  }

  claim played(sale, move).trust == max(0, min(sale.trust + change, 20))
}

// The stories that count are just those that the player has asked for.
pub proof fn stories_are_those_asked_for(sale: Sale, move: Move) {
  require sale.refusal(move) is none
  claim played(sale, move).told == if move is :ask(thing) { sale.told + [thing] } else { sale.told }
}

// The use that counts is the one that the player named, and it can't be changed.
pub proof fn a_use_is_named_once(sale: Sale, move: Move, thing: Thing) {
  spec (before, after) = (sale.lot(thing).use, played(sale, move).lot(thing).use)
  claim if sale.refusal(move) is none and move is :tell(named, use) and named == thing {
    before is none and after == use
  } else {
    after == before
  }
}

// The day can always be finished.
pub proof fn the_day_can_end(sale: Sale) {
  require not sale.is_over
  claim played(sale, :wait).minute > sale.minute or played(sale, :say_goodbye).is_over
}

// The rest is what the steps of sale/playing.stet claim, from which the claims above follow.

pub spec fn only_naming_sets_a_use(before: Sale, now: Sale, move: Move) -> Bool {
  every thing: Thing {
    now.lot(thing).use
      == if move is :tell(named, use) and named == thing {
        some(use)
      } else {
        before.lot(thing).use
      }
  }
}

// Starting a move leaves the other buyers' plans, names and payments alone, unless it's the
// goodbye.
pub proof fn starting_a_move(sale: Sale, move: Move) {
  require sale.refusal(move) is none and move != :say_goodbye

  spec start = started(sale, move)
  claim start.minute == sale.minute and start.visits == sale.visits
  claim if move is :buy(thing) {
    start.ledger.payments
      == sale.ledger.payments
        + [Payment { payer: :you, thing, coins: sale.cost(thing), minute: sale.minute }]
  } else {
    start.ledger.payments == sale.ledger.payments
  }

  claim every deal in start.ledger.deals[sale.ledger.deals.size..] {
    sale.place(deal.thing) == :home(deal.seller)
  }

  claim every thing: Thing {
    move == :buy(thing) or start.lot(thing).waiting == sale.lot(thing).waiting
  }

  claim every thing: Thing { start.place(thing) != :lawn or sale.place(thing) == :lawn }
}
