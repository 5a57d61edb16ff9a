// What's written on a thing's tag, and on the slip below it.
import ../rules/clock { Minute, time_of_day }
import ../rules/money { dollars }
import ../rules/moves { move_for }
import ../rules/sale { Sale }
import ../rules/things { Thing }

// This is also the tag's class.
pub type Kind = priced | held | dear | yours | his | gone

pub data Label { kind: Kind, text: Text, until: Minute? = none }

// This follows the price, while there's an offer.
pub fn Label.small_print(self) -> Text? {
  if @until is some(until) { return "till {time_of_day(until)}" }
  if @kind == :held { "held" } else { none }
}

pub fn label(sale: Sale, thing: Thing) -> Label {
  // A tag that has a deadline is a promise, so it gives the offer's own amount and deadline.
  claim if result.until is some(until) {
    sale.offer(thing) is some(offer)
      and until == offer.until
      and result.text == dollars(offer.coins)
  }

  claim if sale.offer(thing) is some(offer) and offer.coins <= sale.price(thing).total {
    result.until == offer.until
  }

  match sale.place(thing) {
    :home(:you) => Label { kind: :yours, text: "Yours" }
    :home(:amos) => Label { kind: :his, text: "His" }
    :home(_) | :curb => Label { kind: :gone, text: "Sold" }
    :lawn if sale.offer(thing) is some(offer) => Label {
      kind: :held,
      text: dollars(sale.cost(thing)),
      // A price that has fallen below the offer could rise again before the deadline.
      until: if sale.cost(thing) == offer.coins { offer.until } else { none },
    }
    :lawn if not sale.will_part_with(thing) => Label { kind: :dear, text: "Too dear" }
    :lawn => Label { kind: :priced, text: dollars(sale.cost(thing)) }
  }
}

// A slip has the name of a buyer who is waiting for a thing, or a deal that can be made in it now.
pub data Slip { title: Text, detail: Text, is_deal: Bool = false }

pub fn slip(sale: Sale, thing: Thing) -> Slip? {
  if sale.name_on(thing) is some(name) {
    detail = if name.decides is some(minute) { "at {time_of_day(minute)}" } else { "at goodbye" }
    return Slip { title: name.buyer.title, detail }
  }

  deal = try sale.deal_on_offer(thing)
  if sale.refusal(move_for(deal)) is not none { return none }
  Slip {
    title: if deal.seller == :you { "Sell" } else { "Buy" },
    detail: dollars(deal.coins),
    is_deal: true,
  }
}
