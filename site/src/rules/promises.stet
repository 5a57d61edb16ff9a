// What the player can count on. Each of these is proved for every sale and every move.
import ./haggling { Bid }
import ./moves { Move }
import ./sale { Sale }
import ./things { Thing }

// The sale after a move. One that's refused changes nothing.
fn played(sale: Sale, move: Move) -> Sale {
  var next = sale
  _ = next.play(move) catch _ {}
  next
}

// A bid gets an offer, at the price that he named, which is still open when the haggling ends.
pub proof fn a_bid_gets_an_offer(sale: Sale, thing: Thing, bid: Bid) {
  require sale.refusal(:bid(thing, bid)) is none
  claim played(sale, :bid(thing, bid)).offer(thing)?.coins == sale.reply(thing, bid).coins
}

// Until its deadline, an offer stands or is bettered, unless the player takes it or leaves.
pub proof fn an_offer_stands(sale: Sale, thing: Thing, move: Move) {
  require move != :buy(thing) and move != :say_goodbye

  spec next = played(sale, move)
  claim if sale.offer(thing) is some(offer) and next.minute <= offer.until {
    next.offer(thing) is some(kept) and kept.coins <= offer.coins and kept.until >= offer.until
  }
}

// A player who has the money can take an offer, and is charged no more than it says.
pub proof fn an_offer_is_honored(sale: Sale, thing: Thing) {
  spec next = played(sale, :buy(thing))
  claim if sale.offer(thing) is some(offer) and offer.coins <= sale.purse() {
    next.place(thing) == :home(:you) and sale.purse() - next.purse() <= offer.coins
  }
}
