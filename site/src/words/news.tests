import ../tests/helpers/days {
  after, first_saturday, last_turn, purchases, random_day, saturday, until_sundown, waits,
  whole_day,
}
import ../rules/moves { Move }

const warning =
  "At 6:45, Mrs. Vance will fill her car with the three cheapest things that Amos hasn't sold."

const she_bought = "Mrs. Vance made her last round at 6:45, and bought"

const usual_round =
  "{she_bought} the percolator for $2.50, the step stool for $4.25 and the storm lantern for $4.25."

// Mr. Ortega has $3 left when he decides on the table at 5:55, and Theo has $1 at 6:30.
test "a buyer who is short is said to be, and the thing stays for sale" {
  expect of(last_turn(first_saturday, waits(15)))
    == ["Mr. Ortega couldn't afford the kitchen table.", warning]
  expect of(last_turn(first_saturday, waits(17))) == ["Theo couldn't afford the steamer trunk."]
  expect after(first_saturday, waits(17)).place(:dinette) == :lawn
}

// On the third Saturday, the last of these waits takes in both Theo's 6:30 and her 6:45.
test "a buyer who is short isn't said to have bought what Mrs. Vance then takes" {
  moves = [Move.buy(:percolator), Move.buy(:lantern), Move.tell(:bed, :plain)] + waits(17)
  expect after(saturday(3), moves).place(:pot) == :home(:dealer)
  expect of(last_turn(saturday(3), moves))[0] == "Theo couldn't afford the soup pot."
}

test "a buyer's news comes in the turn that reaches their minute, and only then" {
  to_ten_to_two: List<Move> = [:wait, :wait, :tell(:bed, :plain), :tell(:cot, :plain)]
  expect of(last_turn(first_saturday, to_ten_to_two[..3])) == []
  expect of(last_turn(first_saturday, to_ten_to_two))
    == ["Mrs. Vance bought the floor lamp for $16.50."]
  expect of(last_turn(first_saturday, to_ten_to_two + [Move.tell(:pot, :plain)])) == []
}

test "the news gives the trust that was really won or lost, where that stops at nothing" {
  expect of(last_turn(first_saturday, [:tell(:bed, :sore)])) == ["Trust −2."]
  expect of(last_turn(first_saturday, [:tell(:bed, :sore), :tell(:cot, :sore)])) == []
}

test "an offer that a second bid renews isn't said to have lapsed" {
  expect of(last_turn(first_saturday, [:bid(:pot, 30), :wait, :wait, :bid(:pot, 30)])) == []
}

test "the news tells of a name that's left, put off, taken off or acted on" {
  left = "Mrs. Vance found the floor lamp held for you, and left her name on it, to decide at 1:55."
  (lapsed, bought) =
    ("His offer on the floor lamp lapsed at 1:50.", "Mrs. Vance bought the floor lamp for $16.25.")
  held: List<Move> = [:bid(:lamp, 35), :wait, :wait]
  expect of(last_turn(first_saturday, held))
    == [left, "Mr. Ortega is eyeing the armchair, and will decide at 2:25."]
  expect of(last_turn(first_saturday, held + [Move.tell(:bed, :plain)])) == [lapsed, bought]
  expect of(last_turn(first_saturday, held + [Move.buy(:lamp)]))
    == ["Mrs. Vance's name comes off the floor lamp."]
  expect of(last_turn(first_saturday, held + [Move.bid(:lamp, 35)]))
    == ["Mrs. Vance will now decide on the floor lamp at 2:45."]
  expect of(last_turn(first_saturday, [:bid(:lamp, 35), :wait, :bid(:pot, 40), :wait]))
    == [lapsed, left, bought]
}

test "the news at goodbye tells what those who were waiting did" {
  (first, told) = each(
    (Move.buy(:lemon), "Theo bought the steamer trunk for $7."),
    (Move.buy(:pot), "Theo couldn't afford the steamer trunk."),
  )
  held = [first] + waits(16) + [Move.bid(:trunk, 28)]
  expect of(last_turn(first_saturday, held)) == [
    "Theo found the steamer trunk held for you, and left his name on it, to decide when you say goodbye.",
  ]
  expect of(last_turn(first_saturday, whole_day(held))) == [told]
}

test "the news of other buyers is all true, and misses nothing" (seed: u32) {
  for turn in random_day(seed).turns {
    (before, after) = (turn.before, turn.after)
    var expected = List<Text>()
    for visit in before.visits {
      (who, what, thing) = (visit.buyer.title, "the {visit.thing.noun}", visit.thing)
      is_due = before.minute < visit.decides <= after.minute and before.place(thing) == :lawn
      if not is_due and before.lot(thing).waiting is none { continue }

      until = after.lot(thing).offer?.until else -1
      then = if until == 360 { "when you say goodbye" } else { "at {time_of_day(until + 5)}" }
      if is_due and visit.decides <= until {
        whose = if visit.buyer == :dealer { "her" } else { "his" }
        expected.push(
          "{who} found {what} held for you, and left {whose} name on it, to decide {then}."
        )
      } else if not is_due and before.lot(thing).offer?.until != until {
        expected.push("{who} will now decide on {what} {then}.")
      }

      if after.lot(thing).waiting is not none { continue }
      expected.push(
        if turn.move == :buy(thing) {
          "{who}'s name comes off {what}."
        } else if after.place(thing) == :home(visit.buyer)
            and not after.round.any(it => it.thing == thing) {
          paid = after.ledger.payments.filter(it => it.thing == thing).sum(it => it.coins)
          "{who} bought {what} for {dollars(paid)}."
        } else if after.is_dear(thing) {
          "{who} wanted {what}, but Amos wouldn't part with it."
        } else {
          "{who} couldn't afford {what}."
        }
      )
    }

    if before.minute < 300 and after.minute >= 300 { expected.push(warning) }
    if before.minute < 345 and after.minute >= 345 {
      expected.push(match after.round.map(it => "the {it.thing.noun} for {dollars(it.coins)}") {
        [] => "{she_bought} nothing."
        [only] => "{she_bought} {only}."
        [first, second] => "{she_bought} {first} and {second}."
        [first, second, third] => "{she_bought} {first}, {second} and {third}."
        else => panic("she takes three things at most")
      })
    }

    words = ["her car", "bought", "wanted", "afford", " name ", "now decide"]
    expect of(turn).filter(item => words.any(word => item.contains(word))) == expected
  }
}

test "the news names each offer that lapses, and no other" (seed: u32) {
  for turn in random_day(seed).turns {
    lapsed = Thing.all.filter_map(thing => {
      offer = try turn.after.lot(thing).offer
      was_open = turn.before.place(thing) == :lawn and turn.before.minute <= offer.until
      if not was_open or turn.after.minute <= offer.until { return none }
      "His offer on the {thing.noun} lapsed at {time_of_day(offer.until)}."
    })

    expect of(turn).filter(item => item.contains("lapsed")) == lapsed
  }
}

test "a story's news leaves out what's sold, and what was too dear already" {
  expect of(last_turn(first_saturday, [
    :buy(:stool), :ask(:rocker), :ask(:stool), :ask(:moon),
  ]))[..3]
    == [
      "Trust +1.",
      "You've stirred “When Josie was small”, which adds to the price of the quilt, armchair, "
        + "rocking chair, kitchen table and moon lamp.",
      "Now too dear to part with: the armchair.",
    ]
}

test "each buyer is announced once, on arriving, unless their thing has gone" (seed: u32) {
  turns = random_day(seed).turns
  for visit in turns[0].before.visits[1..] {
    arrival = turns.first_where(turn => turn.after.minute >= visit.arrives) else panic("no sundown")
    announced = turns.filter(turn => of(turn).has(eyeing(visit))).map(turn => turn.after.minute)
    is_unsold = arrival.after.place(visit.thing) == :lawn
    expect announced == if is_unsold { [arrival.after.minute] } else { [] }
  }
}

test "the last call is made at sundown, and not once the player has left" {
  expect of(last_turn(first_saturday, until_sundown([]))) == [
    usual_round,
    "It's sundown. There's no more time to talk, but you can still buy before you say goodbye.",
  ]
  expect of(last_turn(first_saturday, whole_day([]))) == []
}

test "a buyer who comes for what's already the player's is announced, once" {
  until_two = [Move.buy(:lemon)] + waits(3)
  told = "Theo has come for the lemon tree, and finds that it's yours."
  expect not of(last_turn(first_saturday, until_two)).has(told)
    and of(last_turn(first_saturday, until_two + waits(1))) == [told]
  expect not of(last_turn(first_saturday, until_two + waits(2))).has(told)
}

test "her round is told as the clock reaches 6:45, and only then" {
  until_then = waits(17) + [Move.tell(:cot, :plain)]
  expect of(last_turn(first_saturday, until_then)) == [usual_round]
  expect of(last_turn(first_saturday, until_then + [Move.buy_from_other(:percolator)])) == []
}

test "the news says so if she bought fewer than three things, or nothing" {
  expect of(last_turn(saturday(6), until_sundown([])))[0]
    == "{she_bought} the percolator for $2.50 and the step stool for $4.25."

  // These leave nothing within her $8.75.
  sale = after(saturday(6), waits(17))
  cheap = purchases(sale.things_in(:lawn).filter(thing => thing.tag <= 18))
  expect of(last_turn(saturday(6), waits(17) + cheap + waits(1)))[0] == "{she_bought} nothing."
}
