// What's written on a thing's tag.
import ../rules/money { dollars }
import ../rules/sale { Sale }
import ../rules/things { Thing }

// This is also the tag's class.
pub type Kind = priced | held | dear | yours | gone

pub data Label { kind: Kind, text: Text }

pub fn label(sale: Sale, thing: Thing) -> Label {
  match sale.place(thing) {
    :home(:you) => Label { kind: :yours, text: "Yours" }
    :home(:amos) => Label { kind: :dear, text: "His" }
    :home(_) | :curb => Label { kind: :gone, text: "Sold" }
    :lawn if sale.offer(thing) is not none => Label { kind: :held, text: dollars(sale.cost(thing)) }
    :lawn if not sale.will_part_with(thing) => Label { kind: :dear, text: "Too dear" }
    :lawn => Label { kind: :priced, text: dollars(sale.cost(thing)) }
  }
}
