// Small pieces of English.
import ../rules/clock { time_of_day }
import ../rules/people { Person }
import ../rules/things { Thing }
import ../rules/visits { Name }

pub fn the(thing: Thing) -> Text { "the {thing.noun}" }

pub table their(person: Person) -> Str {
  :you                    => "your"
  :dealer                 => "her"
  :amos or :nurse or :boy => "his"
}

pub table them(person: Person) -> Str {
  :you                    => "you"
  :dealer                 => "her"
  :amos or :nurse or :boy => "him"
}

// When the buyer who left this name will decide.
pub fn when(name: Name) -> Text {
  if name.decides is some(minute) { "at {time_of_day(minute)}" } else { "when you say goodbye" }
}

pub fn listed(parts: [Text]) -> Text {
  if parts.size < 2 { return parts.join("") }
  "{parts[..parts.size - 1].join(", ")} and {parts[parts.size - 1]}"
}

// Lists things after one article, as in "the quilt, armchair and moon lamp".
pub fn the_list(things: [Thing]) -> Text { "the {listed(things.map(thing => "{thing.noun}"))}" }

expect the_list([:quilt]) == "the quilt"
expect the_list([:quilt, :pot]) == "the quilt and soup pot"
expect the_list([:quilt, :pot, :moon]) == "the quilt, soup pot and moon lamp"
