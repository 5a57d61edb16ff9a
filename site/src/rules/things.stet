// What is for sale, and the memories that tie it together.

pub table Memory | title: Str {
  dances         | "The Saturday dances"
  bakery         | "Over the bakery"
  lake           | "Summers at the lake"
  josie          | "When Josie was small"
  mill           | "The year the mill shut"
  winter         | "Last winter"
}

// What the player's apartment lacks.
pub table Need | title: Str {
  sleep        | "Somewhere to sleep"
  seat         | "Somewhere to sit"
  surface      | "A table, or near enough"
  light        | "A light"
  kitchen      | "Something for the kitchen"
  joy          | "Something to love"
}

// What Amos wrote on a tag this morning, in dollars.
pub type Tag = Int where 6 <= it <= 48

// How many stories it takes to make a thing too dear. One question alone never does.
pub type DearAt = Int where 2 <= it <= 4

// A thing's own story stirs its `memory`. It also has a part in a second one, its `echo`. It
// becomes too dear to sell once `dear_at` stories have been told from those two.
pub table Thing | noun: Str | need: Need | tag: Tag | memory: Memory | echo: Memory
    | dear_at: DearAt {
  bed        | "brass bed"     | :sleep   | 48 | :bakery | :winter | 3
  cot        | "camp cot"      | :sleep   | 18 | :winter | :lake   | 4
  quilt      | "quilt"         | :sleep   | 22 | :dances | :josie  | 2
  armchair   | "armchair"      | :seat    | 28 | :mill   | :josie  | 3
  rocker     | "rocking chair" | :seat    | 24 | :josie  | :mill   | 2
  stool      | "step stool"    | :seat    | 10 | :josie  | :bakery | 4
  dinette    | "kitchen table" | :surface | 32 | :mill   | :josie  | 4
  treadle    | "sewing table"  | :surface | 26 | :mill   | :dances | 3
  trunk      | "steamer trunk" | :surface | 18 | :bakery | :lake   | 4
  lamp       | "floor lamp"    | :light   | 18 | :dances | :bakery | 3
  lantern    | "storm lantern" | :light   | 10 | :lake   | :mill   | 4
  moon       | "moon lamp"     | :light   | 8  | :josie  | :winter | 2
  china      | "good china"    | :kitchen | 22 | :winter | :dances | 3
  pot        | "soup pot"      | :kitchen | 12 | :bakery | :mill   | 4
  percolator | "percolator"    | :kitchen | 6  | :lake   | :bakery | 3
  records    | "record player" | :joy     | 30 | :dances | :winter | 2
  painting   | "lake painting" | :joy     | 14 | :lake   | :dances | 3
  lemon      | "lemon tree"    | :joy     | 10 | :winter | :lake   | 2
}

pub const thing_count = 18

claim Thing.all.size == thing_count

pub fn Thing.holds(self, memory: Memory) -> Bool { memory == @memory or memory == @echo }

// How strongly Amos feels about this thing, given the things whose stories he has told.
pub fn Thing.feeling(self, told: [Thing]) -> Size { told.count(other => @holds(other.memory)) }

test "each need can be met in three ways, and each memory has three stories and six things" {
  for need in Need.all { expect Thing.all.count(thing => thing.need == need) == 3 }
  for memory in Memory.all {
    expect Thing.all.count(thing => thing.memory == memory) == 3
    expect Thing.all.count(thing => thing.holds(memory)) == 6
  }
}

test "a story stirs its own memory, and not its echo" {
  expect Thing.bed.feeling([:trunk, :cot]) == 2
  expect Thing.bed.feeling([:records, :stool]) == 0
}
