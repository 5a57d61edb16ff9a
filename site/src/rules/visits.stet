// When the other buyers come, and what they have their eye on.
import random
import ./clock { Minute, sundown }
import ./haggling { Offer }
import ./people { Person }
import ./things { Thing }

const visits_per_day = 9
const minutes_apart = 35
const minutes_looking = 50
const minutes_after_a_deadline = 5

// Mrs. Vance makes her last round at 6:45. It isn't a visit, since she comes for no one thing.
pub const round_minute = 345
pub const round_warning_minute = 300
pub const things_per_round = 3

// A buyer stands by one thing for a while, which is the player's warning, and then tries to buy it.
pub data Visit { buyer: Person, thing: Thing, arrives: Minute, decides: Minute }
  where buyer != :you and buyer != :amos

// A buyer who is waiting for an offer to lapse. `decides` is none if they wait for the goodbye.
pub data Name { buyer: Person, decides: Minute? }

pub fn name_behind(offer: Offer, buyer: Person) -> Name {
  if offer.until == sundown { return Name { buyer, decides: none } }
  Name { buyer, decides: clock.after(offer.until, minutes_after_a_deadline) }
}

table wishes(buyer: Person) -> List<Thing> {
  :dealer       => [:bed, :quilt, :rocker, :treadle, :trunk, :lamp, :china, :records, :painting]
  :nurse        => [:bed, :cot, :quilt, :armchair, :stool, :dinette, :lamp, :pot, :percolator, :lemon]
  :boy          => [:cot, :stool, :lantern, :moon, :percolator, :painting, :lemon, :pot, :trunk]
  :you or :amos => []
}

// The same Saturday always has the same visits.
pub fn plan(saturday: Int) -> List<Visit> {
  var rng = random.new(saturday)
  var buyers: List<Person> = [:dealer, :nurse, :boy]
  rng.shuffle(edit buyers)

  var visits = List<Visit>()
  for turn in 0..visits_per_day {
    buyer = buyers[turn % buyers.size]
    unclaimed = wishes(buyer).filter(thing => not visits.any(visit => visit.thing == thing))
    thing =
      rng.choice(unclaimed) else panic("each buyer has more wishes than there are earlier visits")
    arrives = turn * minutes_apart
    visits.push(Visit { buyer, thing, arrives, decides: arrives + minutes_looking })
  }

  visits
}

pub fn Visit.is_under_way(self, minute: Minute) -> Bool { @arrives <= minute < @decides }

pub fn Visit.ends_between(self, start: Minute, end: Minute) -> Bool { start < @decides <= end }

test "no two visits are for one thing, and nobody is in two places at once" (saturday: Int) {
  visits = plan(saturday)
  expect Set.of(visits.map(visit => visit.thing)).size == 9
  for minute in 0..=clock.sundown by 5 {
    present = visits.filter(visit => visit.is_under_way(minute))
    expect Set.of(present.map(visit => visit.buyer)).size == present.size
  }
}

test "every buyer gives 50 minutes' warning, and decides before sundown" (saturday: Int) {
  for visit in plan(saturday) {
    expect visit.decides == visit.arrives + 50 and visit.decides < clock.sundown
  }
}

expect plan(1) != plan(2)
