// What changed in a turn, found by comparing the sale before it with the sale after.
import ../rules/clock { sundown, time_of_day }
import ../rules/day { Turn }
import ../rules/things { Thing }
import ../rules/money { dollars }
import ../rules/sale { Sale }
import ../rules/visits { Visit }
import ./phrases { the, the_list }

pub fn of(turn: Turn) -> List<Text> {
  trust(turn)
    + memories(turn)
    + too_dear(turn)
    + lapsed_offers(turn)
    + departures(turn)
    + arrivals(turn)
    + last_call(turn)
}

fn trust(turn: Turn) -> List<Text> {
  change = turn.after.trust - turn.before.trust
  if change > 0 { ["Trust +{change}."] } else if change < 0 { ["Trust −{-change}."] } else { [] }
}

fn memories(turn: Turn) -> List<Text> {
  :ask(asked) = turn.move else return []
  touched = turn.after.things_in(:lawn).filter(thing => thing.holds(asked.memory))
  stirred = "You've stirred “{asked.memory.title}”"
  if touched.is_empty() {
    ["{stirred}."]
  } else {
    ["{stirred}, which adds to the price of {the_list(touched)}."]
  }
}

fn too_dear(turn: Turn) -> List<Text> {
  things = turn.after.things_in(:lawn)
    .filter(thing => turn.after.is_dear(thing) and not turn.before.is_dear(thing))
  if things.is_empty() { [] } else { ["Now too dear to part with: {the_list(things)}."] }
}

fn lapsed_offers(turn: Turn) -> List<Text> {
  Thing.all.filter_map(thing => {
    offer = try turn.before.offer(thing)
    if turn.after.minute <= offer.until or turn.after.offer(thing) is not none { return none }
    "His offer on {the(thing)} lapsed at {time_of_day(offer.until)}."
  })
}

fn departures(turn: Turn) -> List<Text> {
  turn.after.visits
    .filter(visit => visit.ends_between(turn.before.minute, turn.after.minute))
    .filter_map(visit => outcome(turn.after, visit))
}

// There's no news of a buyer whose thing had gone already, since they left when it went.
fn outcome(sale: Sale, visit: Visit) -> Text? {
  (who, what) = (visit.buyer.title, the(visit.thing))
  if sale.ledger.payment_for(visit.thing) is some(payment) and payment.payer == visit.buyer {
    return "{who} bought {what} for {dollars(payment.coins)}."
  }

  match sale.verdict(visit) {
    :held => "{who} wanted {what}, but Amos had promised it to you."
    :too_dear => "{who} wanted {what}, but Amos wouldn't part with it."
    :too_costly => "{who} couldn't afford {what}."
    :gone | :for_sale(_) => none
  }
}

fn arrivals(turn: Turn) -> List<Text> {
  turn.after.visits
    .filter(visit => turn.before.minute < visit.arrives <= turn.after.minute)
    .filter(visit => turn.after.place(visit.thing) == :lawn)
    .map(eyeing)
}

pub fn eyeing(visit: Visit) -> Text {
  "{visit.buyer.title} is eyeing {the(visit.thing)}, and will decide at {time_of_day(visit.decides)}."
}

fn last_call(turn: Turn) -> List<Text> {
  if turn.after.minute < sundown or turn.after.is_over { return [] }
  ["It's sundown. There's no more time to talk, but you can still buy before you say goodbye."]
}
