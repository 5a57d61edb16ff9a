// The figures that README.md gives, proved for every sale and every move. They're written out here,
// and not imported, so that a slip in one of the code's constants can't change both.
import ./moves { Move }
import ./promises { played }
import ./sale { Sale }
import ./things { Thing }
import ./visits { Visit }

// How many of these stories come from the thing's two memories.
pub spec fn stories_about(thing: Thing, told: [Thing]) -> Int {
  told.count(other => other.memory == thing.memory or other.memory == thing.echo)
}

// The price in quarters. Each step rounds down.
pub spec fn price_at(thing: Thing, minute: Int, trust: Int, told: [Thing]) -> Int {
  by_hour = thing.tag * 4 * (100 - minute / 6) / 100
  by_trust = by_hour * (100 - 2 * trust) / 100
  by_trust + by_trust * stories_about(thing, told) * 20 / 100
}

pub spec fn his_price(sale: Sale, thing: Thing) -> Int {
  price_at(thing, sale.minute, sale.trust, sale.told)
}

pub proof fn the_price_is_as_stated(sale: Sale, thing: Thing) {
  claim sale.price(thing).total == his_price(sale, thing)
}

pub proof fn the_day_opens(visits: List<Visit>) {
  spec sale = Sale(visits)
  claim sale.minute == 0 and sale.trust == 2 and sale.purse() == 30 * 4
  claim sale.told.is_empty() and sale.ledger.payments.is_empty() and not sale.is_over
  claim every thing: Thing { sale.place(thing) == :lawn and sale.offer(thing) is none }
}

// A bid that meets an offer of his gives no offense, however far his price has risen since.
spec fn is_insult(sale: Sale, thing: Thing, bid: Int) -> Bool {
  bid * 2 < his_price(sale, thing) and not (sale.offer(thing) is some(offer) and offer.coins <= bid)
}

// His trust changes only by what the player does, and stays between 0 and 20.
pub proof fn trust_is_as_stated(sale: Sale, move: Move) {
  require sale.refusal(move) is none

  spec change = match move {
    :ask(_) => 1
    :tell(_, :fond) => 2
    :tell(_, :plain) => 0
    :tell(_, :sore) => -3
    :bid(thing, bid) => if is_insult(sale, thing, bid) { -2 } else { 0 }
    :give_back(_) => 3
    :buy(_) | :wait | :say_goodbye => 0
  }

  claim played(sale, move).trust == max(0, min(sale.trust + change, 20))
}

// The clock moves only when the player does, and stops at sundown.
pub proof fn time_is_as_stated(sale: Sale, move: Move) {
  require sale.refusal(move) is none

  spec minutes = match move {
    :ask(_) | :wait => 20
    :bid(_, _) => 10
    :tell(_, _) => 5
    :buy(_) | :give_back(_) | :say_goodbye => 0
  }

  claim played(sale, move).minute == min(sale.minute + minutes, 6 * 60)
  claim played(sale, move).is_over == (move == :say_goodbye)
}

// The stories that count are just those that the player has asked for.
pub proof fn stories_are_those_asked_for(sale: Sale, move: Move) {
  require sale.refusal(move) is none
  claim played(sale, move).told == if move is :ask(thing) { sale.told + [thing] } else { sale.told }
}
