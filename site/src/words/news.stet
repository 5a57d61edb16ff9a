// What changed in a turn, found by comparing the sale before it with the sale after.
import ../rules/day { Turn }
import ../rules/things { Thing }
import ./phrases { the_list }

pub fn of(turn: Turn) -> List<Text> { trust(turn) + memories(turn) + too_dear(turn) }

fn trust(turn: Turn) -> List<Text> {
  change = turn.after.trust - turn.before.trust
  if change > 0 { ["Trust +{change}."] } else if change < 0 { ["Trust −{-change}."] } else { [] }
}

fn memories(turn: Turn) -> List<Text> {
  :ask(asked) = turn.move else return []
  touched = turn.after.things_in(:lawn).filter(thing => thing.holds(asked.memory))
  stirred = "You've stirred “{asked.memory.title}”"
  if touched.is_empty() {
    ["{stirred}."]
  } else {
    ["{stirred}, which adds to the price of {the_list(touched)}."]
  }
}

fn too_dear(turn: Turn) -> List<Text> {
  things = turn.after.things_in(:lawn)
    .filter(thing => turn.after.is_dear(thing) and not turn.before.is_dear(thing))
  if things.is_empty() { [] } else { ["Now too dear to part with: {the_list(things)}."] }
}
