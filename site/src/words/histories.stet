// The history of each thing in the two rooms, as the ending tells it.
import ../rules/clock { Minute, time_of_day }
import ../rules/day { Day }
import ../rules/money { Coins, dollars }
import ../rules/route { Handover, route }
import ../rules/things { Thing }
import ./phrases { the_list, them }
import ./uses

// `arrival` is how it came to the room, `past` is what it was before, and `future` is what it is
// now.
pub data History { key thing: Thing, arrival: Text, past: Text, future: Text }

pub fn in_your_room(day: Day) -> List<History> {
  sale = day.sale
  sale.things_in(:home(:you)).map(thing => History {
    thing,
    arrival: arrival(day, thing),
    past: if sale.told.has(thing) { gist(thing) } else { "You never asked about it." },
    future: match sale.lot(thing).use {
      some(use) => uses.wording(thing, use).sequel
      none => "You never told him what it was for."
    },
  })
}

pub fn in_his_room(day: Day) -> List<History> {
  sale = day.sale
  sale.things_in(:home(:amos)).map(thing => History {
    thing,
    arrival: arrival(day, thing),
    past: if sale.told.has(thing) { gist(thing) } else { "You never heard its story." },
    future: with_amos(thing),
  })
}

// Who has had this thing from Amos, in turn.
pub fn provenance(handovers: [Handover]) -> Text { "{handovers.map(clause).join("")}." }

// Each of these follows on from the one before it.
fn clause(handover: Handover) -> Text {
  match handover {
    :sold_by_amos(payment) =>
      "{payment.payer.title} bought it {sum_and_time(payment.coins, payment.minute)}"
    :dealt(deal) if deal.seller == :you =>
      ". You sold it to {deal.buyer.title} {sum_and_time(deal.coins, deal.minute)}"
    :dealt(deal) =>
      ". You bought it from {them(deal.seller)} {sum_and_time(deal.coins, deal.minute)}"
    :given_back(_) => ", and gave it back"
    :given_as_present => "His present to you, at sundown"
  }
}

fn sum_and_time(coins: Coins, minute: Minute) -> Text {
  "for {dollars(coins)} at {time_of_day(minute)}"
}

// How a thing came to either room. It names the owners only if there was one besides those two.
fn arrival(day: Day, thing: Thing) -> Text {
  handovers = route(day, thing)
  match handovers {
    [] => "Kept, because you asked about {the_list(day.sale.told.filter(asked => thing.holds(asked.memory)))}"
    [:given_as_present] => clause(:given_as_present)
    [:sold_by_amos(payment)] => "Bought {sum_and_time(payment.coins, payment.minute)}"
    [:sold_by_amos(payment), :given_back(_)] =>
      "Bought {sum_and_time(payment.coins, payment.minute)}, and given back"
    else => provenance(handovers)
  }
}

table gist(thing: Thing) -> Str {
  :bed        => "It made them late for everything, the year they lived over the ovens."
  :cot        => "He slept on it beside Ida for eleven weeks."
  :quilt      => "It's made of the dresses that Ida danced in."
  :armchair   => "He hid in it for five months, until Ida gave it to the meter reader."
  :rocker     => "Its squeak got Josie through the colic."
  :stool      => "Whatever Josie could reach from it, she could try."
  :dinette    => "Half the street ate at it when the mill shut."
  :treadle    => "Ida kept them both on it for a year, turning collars."
  :trunk      => "It was their first table, and always ready for Lisbon."
  :lamp       => "Two men in turn waited up for Ida under it."
  :lantern    => "It rode in the bow when they rowed out to see the middle."
  :moon       => "They told Josie it was for him, and in the end it was."
  :china      => "It waited sixty years for five weeks of breakfasts."
  :pot        => "It went to and from the bakery for thirty years, never empty."
  :percolator => "It made terrible coffee for whoever was last up at the lake."
  :records    => "They danced to it every Saturday, even the last one."
  :painting   => "It's the only picture that Ida ever painted."
  :lemon      => "Ida grew it from a pip, and it flowered just in time."
}

table with_amos(thing: Thing) -> Str {
  :bed        => "It takes up most of the room. He keeps to his own side."
  :cot        => "His grandson sleeps on it, and they leave the window open for the stars."
  :quilt      => "He sleeps with the green patch under his hand."
  :armchair   => "He makes the man from across the hall sit in it."
  :rocker     => "When Josie visits, she falls asleep in it within ten minutes."
  :stool      => "He's forbidden to stand on it, and does."
  :dinette    => "He tells the night nurse whose casserole each burn was."
  :treadle    => "He can't sew a stitch. He oils it on the first of the month."
  :trunk      => "He has put nothing in it, and has borrowed a book about Portugal."
  :lamp       => "He lights it at dusk. Josie can see it from the parking lot."
  :lantern    => "He has carried it to the middle of the lawn, twice, after hours."
  :moon       => "It's on every night. He tells the staff that it's for his daughter."
  :china      => "He takes his own plate down to breakfast."
  :pot        => "He sent it down the hall full of soup. It's their turn now."
  :percolator => "It's against the rules. The whole corridor comes for a cup."
  :records    => "On Saturdays he puts it on low, and moves one hand."
  :painting   => "It makes him laugh, and then he has to sit down for a bit."
  :lemon      => "In October he picks the lemon himself."
}
