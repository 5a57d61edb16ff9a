// What changed in a turn, found by comparing the sale before it with the sale after.
import ../rules/clock { sundown, time_of_day }
import ../rules/day { Turn }
import ../rules/things { Thing }
import ../rules/money { dollars }
import ../rules/people { Person }
import ../rules/sale { Sale }
import ../rules/visits { Name, Visit, name_behind, round_minute, round_warning_minute }
import ./phrases { listed, the, the_list, their, when }

pub fn of(turn: Turn) -> List<Text> {
  trust(turn)
    + memories(turn)
    + too_dear(turn)
    + lapsed_offers(turn)
    + decisions(turn)
    + arrivals(turn)
    + last_round(turn)
    + last_call(turn)
}

fn trust(turn: Turn) -> List<Text> {
  change = turn.after.trust - turn.before.trust
  if change > 0 { ["Trust +{change}."] } else if change < 0 { ["Trust −{-change}."] } else { [] }
}

fn memories(turn: Turn) -> List<Text> {
  :ask(asked) = turn.move else return []
  touched = turn.after.things_in(:lawn).filter(thing => thing.holds(asked.memory))
  stirred = "You've stirred “{asked.memory.title}”"
  if touched.is_empty() {
    ["{stirred}."]
  } else {
    ["{stirred}, which adds to the price of {the_list(touched)}."]
  }
}

fn too_dear(turn: Turn) -> List<Text> {
  things = turn.after.things_in(:lawn)
    .filter(thing => turn.after.is_dear(thing) and not turn.before.is_dear(thing))
  if things.is_empty() { [] } else { ["Now too dear to part with: {the_list(things)}."] }
}

fn lapsed_offers(turn: Turn) -> List<Text> {
  Thing.all.filter_map(thing => {
    offer = try turn.before.offer(thing)
    if turn.after.minute <= offer.until or turn.after.offer(thing) is not none { return none }
    "His offer on {the(thing)} lapsed at {time_of_day(offer.until)}."
  })
}

fn decisions(turn: Turn) -> List<Text> {
  turn.after.visits.flat_map(visit => {
    if turn.before.name_on(visit.thing) is some(name) { return sequel(turn, visit.thing, name) }
    if visit.ends_between(turn.before.minute, turn.after.minute) {
      departure(turn, visit)
    } else {
      []
    }
  })
}

// There's no news of a buyer whose thing had gone already, since they left when it went.
fn departure(turn: Turn, visit: Visit) -> List<Text> {
  (buyer, thing) = (visit.buyer, visit.thing)
  if turn.before.place(thing) != :lawn { return [] }
  if turn.after.lot(thing).offer is some(offer) and visit.decides <= offer.until {
    // One wait can be long enough for a name to be left and for its minute to come.
    name = name_behind(offer, buyer)
    left = "{buyer.title} found {the(thing)} held for you, and left {their(buyer)} name on it, to decide {when(name)}."
    return [left] + sequel(turn, thing, name)
  }

  [outcome(turn.after, buyer, thing)]
}

// What came of a name, if anything has yet.
fn sequel(turn: Turn, thing: Thing, name: Name) -> List<Text> {
  who = name.buyer.title
  match turn.after.name_on(thing) {
    some(kept) if kept == name => []
    some(put_off) => ["{who} will now decide on {the(thing)} {when(put_off)}."]
    none if turn.move == :buy(thing) => ["{who}'s name comes off {the(thing)}."]
    none => [outcome(turn.after, name.buyer, thing)]
  }
}

// What a buyer leaves can go in Mrs. Vance's round, later in the same turn.
fn outcome(sale: Sale, buyer: Person, thing: Thing) -> Text {
  (who, what) = (buyer.title, the(thing))
  if sale.ledger.payment_for(thing) is some(payment) and not sale.round.has(payment) {
    "{who} bought {what} for {dollars(payment.coins)}."
  } else if sale.is_dear(thing) {
    "{who} wanted {what}, but Amos wouldn't part with it."
  } else {
    "{who} couldn't afford {what}."
  }
}

fn arrivals(turn: Turn) -> List<Text> {
  turn.after.visits
    .filter(visit => turn.before.minute < visit.arrives <= turn.after.minute)
    .filter_map(visit => match turn.after.place(visit.thing) {
      :lawn => some(eyeing(visit))
      :home(:you) =>
        some("{visit.buyer.title} has come for {the(visit.thing)}, and finds that it's yours.")
      else => none
    })
}

pub fn eyeing(visit: Visit) -> Text {
  "{visit.buyer.title} is eyeing {the(visit.thing)}, and will decide at {time_of_day(visit.decides)}."
}

pub const round_warning = "At {time_of_day(round_minute)}, Mrs. Vance will fill her car with the three cheapest things that Amos hasn't sold."

fn last_round(turn: Turn) -> List<Text> {
  (start, end) = (turn.before.minute, turn.after.minute)
  if start < round_warning_minute <= end { return [round_warning] }
  if not (start < round_minute <= end) { return [] }

  bought = turn.after.round.map(payment => "{the(payment.thing)} for {dollars(payment.coins)}")
  haul = if bought.is_empty() { "nothing" } else { listed(bought) }
  ["Mrs. Vance made her last round at {time_of_day(round_minute)}, and bought {haul}."]
}

fn last_call(turn: Turn) -> List<Text> {
  if turn.after.minute < sundown or turn.after.is_over { return [] }
  ["It's sundown. There's no more time to talk, but you can still buy before you say goodbye."]
}
