// Where each thing stands on the lawn.
import ../rules/things { Thing }

// The foot of a thing, in percent of the lawn's width and height.
pub data Spot { x: Int, y: Int }

// These are in reading order, which is also the order that the Tab key takes.
pub const layout: List<Thing> = [
  :bed, :lamp, :china, :armchair, :painting, :treadle,
  :lemon, :dinette, :moon, :quilt, :percolator, :rocker,
  :trunk, :records, :stool, :pot, :cot, :lantern,
]

const per_row = 6

pub fn spot_of(thing: Thing) -> Spot {
  index = layout.find(thing) else panic("every thing is in the layout")
  (row, column) = (index / per_row, index % per_row)

  // Every other thing is set back a little, so that the rows don't look ruled.
  Spot { x: 8 + column * 16, y: 24 + row * 32 + (row + column) % 2 * 2 }
}

expect Set.of(Thing.all.map(spot_of)).size == things.thing_count
