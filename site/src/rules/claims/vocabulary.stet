// The words that the claims share. The claims have figures of their own, here or where they're
// used, and import none from the code. So a slip in one of the code's constants can't change both.
import ../ledger { Payment }
import ../lot { Lot }
import ../moves { Move }
import ../people { Person }
import ../sale { Sale }
import ../things { Thing }
import ./stated_price { stated_price }

// These are 7:00 and 6:45, in minutes since one o'clock.
pub const stated_sundown = 6 * 60
pub const stated_round_minute = 5 * 60 + 45

// The sale after a move. One that's refused changes nothing.
pub fn played(sale: Sale, move: Move) -> Sale {
  var next = sale
  _ = next.play(move) catch _ {}
  next
}

// How many of these stories come from the thing's two memories.
pub spec fn stories_about(thing: Thing, told: [Thing]) -> Int {
  told.count(other => other.memory == thing.memory or other.memory == thing.echo)
}

// What Amos asks of the player now.
pub spec fn his_price(sale: Sale, thing: Thing) -> Int {
  stated_price(thing.tag, sale.minute, sale.trust, stories_about(thing, sale.told))
}

// What he asks of another buyer at that minute. The stories count, but they have none of his trust.
pub spec fn stranger_pays(sale: Sale, thing: Thing, minute: Int) -> Int {
  stated_price(thing.tag, minute, 0, stories_about(thing, sale.told))
}

// What the player owes for a thing, which is his price or his offer, whichever is lower.
pub spec fn owed(sale: Sale, thing: Thing) -> Int {
  asking = his_price(sale, thing)
  if sale.offer(thing) is some(offer) { min(offer.coins, asking) } else { asking }
}

// A bid that meets an offer of his gives no offense, however far his price has risen since.
pub spec fn is_insult(sale: Sale, thing: Thing, bid: Int) -> Bool {
  bid * 2 < his_price(sale, thing) and not (sale.offer(thing) is some(offer) and offer.coins <= bid)
}

// Whether he would sell this to the player even if it were too dear.
pub spec fn lets_go(sale: Sale, thing: Thing) -> Bool {
  sale.lot(thing).use == :fond and sale.trust >= 10
}

// Every payment that was on the books is still there, in the same place.
pub spec fn payments_are_kept(before: Sale, now: Sale) -> Bool {
  (earlier, payments) = (before.ledger.payments, now.ledger.payments)
  earlier.size <= payments.size and payments[..earlier.size] == earlier
}

pub spec fn new_payments(before: Sale, now: Sale) -> [Payment] {
  now.ledger.payments[before.ledger.payments.size..]
}

// Whether his latest offer on this thing runs to that minute.
pub spec fn was_held_at(sale: Sale, thing: Thing, minute: Int) -> Bool {
  sale.lot(thing).offer is some(offer) and minute <= offer.until
}

// Whether this buyer has a visit that ends at that minute, and is for this thing.
pub spec fn comes_at(sale: Sale, buyer: Person, thing: Thing, minute: Int) -> Bool {
  any visit in sale.visits {
    visit.buyer == buyer and visit.thing == thing and visit.decides == minute
  }
}

// Whether the thing is too dear for another buyer to have, or costs more then than they have left.
pub spec fn cannot_buy(sale: Sale, buyer: Person, thing: Thing, minute: Int) -> Bool {
  sale.is_dear(thing) or sale.ledger.purse(buyer) < stranger_pays(sale, thing, minute)
}

// Whether this buyer's name was on the thing before, or they have found it held since.
pub spec fn is_in_line(before: Sale, now: Sale, buyer: Person, thing: Thing) -> Bool {
  before.lot(thing).waiting == buyer or any visit in before.visits {
    visit.buyer == buyer
      and visit.thing == thing
      and before.minute < visit.decides <= now.minute
      and was_held_at(now, thing, visit.decides)
  }
}

// When a name on this thing would be called, which is five minutes after his latest offer's
// deadline. It's none if there's no offer, or if the name would wait for the goodbye.
pub spec fn second_look(lot: Lot) -> Int? {
  offer = try lot.offer
  if offer.until == stated_sundown { none } else { min(offer.until + 5, stated_sundown) }
}
