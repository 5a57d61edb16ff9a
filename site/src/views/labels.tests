import ../tests/helpers/days { random_day }

// This tries to buy each thing, so it doesn't share the label's way of working out a price.
test "a tag shows what buying would take from the purse, or why the thing can't be had" (
  seed: u32,
) {
  turns = random_day(seed).turns
  for turn in turns[..turns.size - 1] {
    sale = turn.after
    for thing in Thing.all {
      shown = label(sale, thing)
      expect (shown.kind == :held) == (sale.offer(thing) is not none)
      match sale.refusal(:buy(thing)) {
        none => {
          var next = copy sale
          next.play(:buy(thing))
          expect shown.text == dollars(sale.purse() - next.purse())
        }
        some(:too_dear) => expect shown.text == "Too dear"
        some(:gone) => expect shown.text == match sale.place(thing) {
          :home(:you) => "Yours"
          :home(:amos) => "His"
          else => "Sold"
        }
        else => expect shown.text.starts_with("$")
      }
    }
  }
}
