// Small pieces of English.
import ../rules/things { Thing }

pub fn the(thing: Thing) -> Text { "the {thing.noun}" }

pub fn listed(parts: [Text]) -> Text {
  if parts.size < 2 { return parts.join("") }
  "{parts[..parts.size - 1].join(", ")} and {parts[parts.size - 1]}"
}

// Lists things after one article, as in "the quilt, armchair and moon lamp".
pub fn the_list(things: [Thing]) -> Text { "the {listed(things.map(thing => "{thing.noun}"))}" }

expect the_list([:quilt]) == "the quilt"
expect the_list([:quilt, :pot]) == "the quilt and soup pot"
expect the_list([:quilt, :pot, :moon]) == "the quilt, soup pot and moon lamp"
