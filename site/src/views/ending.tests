import test_tabs { BrowserTab, css, role }
import ../tests/helpers/days {
  first_saturday, play, purchases, random_day, record_of, until_sundown, uses_for, waits,
}
import ../tests/helpers/tabs { open_day, open_the_list, say_goodbye }
import ../rules/clock { time_of_day }
import ../rules/money { dollars }
import ../rules/moves { Move }
import ../rules/people { Person }
import ../rules/things { Thing }

with test_tabs

// Plays these moves on the first Saturday, waits for sundown, buys `last`, and says goodbye.
fn end_of_day(moves: [Move], last: [Thing] = []) -> BrowserTab {
  tab = open_day(record_of(1, play(first_saturday, until_sundown(moves) + purchases(last)).turns))
  say_goodbye(tab)
  tab
}

// From 6:10 on, these keep two cheap things out of Mrs. Vance's car, and on the lawn until sundown.
const two_holds: List<Move> = [:bid(:stool, 30), :bid(:lantern, 30)]

fn drawn_in(tab: BrowserTab, picture: Str) -> List<Thing> {
  Thing.all.filter(thing => tab.count(css("{picture} [data-thing={thing.name}]")) == 1)
}

test "a player who only waits ends with two bare rooms" {
  tab = end_of_day([])
  expect tab.has_text(css("#room-you h2"), "Four walls")
  expect tab.has_text(css("#room-amos h2"), "A clean break")
  expect tab.count(css(".room .drawing")) == 0 and tab.count(css(".unlit")) == 2
  expect tab.has_text(css("#talk"), "I didn't catch your name")
}

test "each room has its own things, and their histories" {
  moves: List<Move> = [
    :buy(:moon), :ask(:moon), :give_back(:moon), :ask(:stool), :tell(:stool, :sore),
  ]
  tab = end_of_day(moves + waits(14) + two_holds, last: [:stool, :lantern])
  expect drawn_in(tab, "#room-you .room") == [:stool, :lantern]
  expect drawn_in(tab, "#room-amos .room") == [:quilt, :rocker, :moon]

  // At sundown each is $4, less 8% for a trust of 4. Two stories then add two fifths to the stool.
  expect tab.texts(css("#room-you .arrival"))
    == ["Bought for $4.75 at 7:00", "Bought for $3.50 at 7:00"]
  expect tab.texts(css("#room-you .history")) == [
    "Whatever Josie could reach from it, she could try. The fern looks sweet on it. The top shelf stays out of reach.",
    "You never asked about it. You never told him what it was for.",
  ]
  expect tab.texts(css("#room-amos .arrival")) == [
    "Kept, because you asked about the moon lamp and step stool",
    "Kept, because you asked about the moon lamp and step stool",
    "Bought for $7.50 at 1:00, and given back",
  ]
  expect tab.has_text(
    css("#room-you .summary"),
    "You sleep on your coat. You eat over the sink. You live",
  )
  expect tab.count(css(".unlit")) == 0
}

test "a friend is given a present" {
  fond: List<Thing> = [:cot, :stool, :treadle, :china, :pot, :records, :lantern, :percolator]
  tab = end_of_day(uses_for(fond, :fond))
  expect tab.has_text(css("#talk"), "Take the record player.")
  expect tab.texts(css("#room-you .arrival, #purse")) == ["$30", "His present to you, at sundown"]
}

test "his warm goodbye recalls saying her name only if he did" {
  (asked, goodbye) = each(
    (Thing.percolator, "“It did me good to have somebody to tell. "),
    (Thing.trunk, "“I hadn't said her name out loud since Tuesday. "),
  )
  fond = uses_for([:percolator, :pot, :cot, :lamp], :fond)
  tab = end_of_day([Move.ask(asked)] + fond)
  expect tab.texts(css("#trust, #talk .speech"))
    == ["11 of 20", "{goodbye}It's been a better day than I'd planned on. Mind how you go.”"]
  expect tab.attribute(css("#talk .portrait"), "data-mood") == "easy"
}

test "the same Saturday has the same buyers, and another has others" {
  is_same = each(true, false)
  tab = end_of_day([:buy(:pot)])
  tab.click(if is_same { "Live this Saturday again" } else { "Try another Saturday" })
  expect tab.texts(css("#time, #purse, #tag-pot")) == ["1:00 pm", "$30", "$11.50"]
  expect tab.is_visible(role(:img, "Mrs. Vance will decide on the floor lamp at 1:50")) == is_same
}

// Each sum is the thing's tag less 1% for each six minutes, rounded down to a quarter.
test "the accounts have every thing once, and the purses add up to the tin" {
  tab = end_of_day([:buy(:pot)])
  expect tab.texts(css(".purses span")) == [
    "paid $11.50, took in $0",
    "came with $30, left with $18.50",
    // The lamp is $16.50, the quilt $16.50, the painting $7.75 and her round $11.
    "paid $51.75, took in $0",
    "came with $80, left with $28.25",
    // The armchair is $24 and the bed $33, which leaves too little for the table.
    "paid $57, took in $0",
    "came with $60, left with $3",
    "paid $13, took in $0",  // The lemon tree is $8 and the moon lamp $5.
    "came with $14, left with $1",
    "holds $133.25",
  ]
  expect drawn_in(tab, ".curb") == [:cot, :rocker, :dinette, :treadle, :trunk, :china, :records]

  expect tab.texts(css(".purses small")) == [
    "Her shop window has the quilt, step stool, floor lamp, storm lantern, percolator and lake painting, at triple the price.",
    "He comes home from night shifts to the brass bed and armchair.",
    "His tree house now has the moon lamp and lemon tree.",
  ]

  open_the_list(tab)
  expect tab.count(css("tbody tr")) == 18
  expect tab.texts(css("tbody tr:nth-child(1) td"))
    == ["The brass bed", "Mr. Ortega", "4:10", "$33"]
  expect tab.texts(css("tbody tr:nth-child(2) td")) == ["The camp cot", "The curb", "—", "—"]
}

test "the ending takes the focus, and fits a phone" {
  tab = end_of_day([Move.ask(:moon), Move.ask(:stool)] + waits(14) + two_holds, last: [
    :stool, :lantern,
  ])
  expect tab.is_focused(css(".ending"))
  tab.resize(360, 700)
  open_the_list(tab)
  expect not tab.overflows_horizontally(css("html"))
  expect tab.bounding_box(css("table")).width <= tab.bounding_box(css(".purses")).width + 24.0
}

test "the purse can stretch to a whole home, and each room is summed up by what's in it" {
  var moves = List<Move>()
  for thing in [Thing.cot, Thing.stool, Thing.trunk, Thing.moon, Thing.records, Thing.painting] {
    moves += [Move.ask(thing), Move.tell(thing, :fond)]
  }

  bargains: List<Thing> = [:cot, :stool, :trunk, :lantern, :pot]
  tab = end_of_day(moves + waits(9) + purchases(bargains))
  expect drawn_in(tab, "#room-you .room") == [:cot, :stool, :trunk, :lantern, :pot, :records]
  expect drawn_in(tab, "#room-amos .room") == [:quilt, :rocker, :moon]
  expect tab.has_text(css("#room-you h2"), "A home")
  expect tab.has_text(css("#room-amos h2"), "A room that knows him")
}

test "after a busy day, the rooms, the curb and the accounts show each thing where it is" {
  seed = u32(each(1..=8))
  day = random_day(seed)
  sale = day.sale
  tab = open_day(record_of(seed, day.turns))
  expect drawn_in(tab, "#room-you .room") == sale.things_in(:home(:you))
  expect drawn_in(tab, "#room-amos .room") == sale.things_in(:home(:amos))
  expect drawn_in(tab, ".curb") == sale.things_in(:curb)

  // What each person paid is added up from the books, where the page works it out from their purse.
  (payments, deals) = (sale.ledger.payments, sale.ledger.deals)
  var purses = List<Text>()
  for (person, brought) in [
    (Person.you, 30),
    (Person.dealer, 80),
    (Person.nurse, 60),
    (Person.boy, 14),
  ] {
    paid = payments.filter(payment => payment.payer == person).sum(payment => payment.coins)
      + deals.filter(deal => deal.buyer == person).sum(deal => deal.coins)
    taken = deals.filter(deal => deal.seller == person).sum(deal => deal.coins)
    purses.push("paid {dollars(paid)}, took in {dollars(taken)}")
    purses.push("came with ${brought}, left with {dollars(brought * 4 - paid + taken)}")
  }

  expect tab.texts(css(".purses span"))
    == purses + ["holds {dollars(payments.sum(payment => payment.coins))}"]

  open_the_list(tab)

  // Each owner is found by watching the thing move, and each price by watching the buyer's books.
  var cells = List<Text>()
  for thing in Thing.all {
    var homes = List<Text>(), times = List<Text>(), prices = List<Text>()
    for turn in day.turns.filter(turn => turn.before.place(thing) != turn.after.place(thing)) {
      (before, after) = (turn.before, turn.after)
      homes.push(if after.place(thing) is :home(owner) { owner.title } else { "The curb" })
      (time, price): (Text, Text) = if turn.move is :sell_to_other(it) | :buy_from_other(it)
          and it == thing {
        (time_of_day(before.minute), dollars((after.purse() - before.purse()).abs()))
      } else if before.place(thing) == :lawn and after.ledger.payment_for(thing) is some(payment) {
        (time_of_day(payment.minute), dollars(payment.coins))
      } else if turn.move == :give_back(thing) or after.place(thing) == :home(:you) {
        (time_of_day(before.minute), "A gift")
      } else {
        ("—", "—")
      }

      times.push(time)
      prices.push(price)
    }

    cells.extend(["The {thing.noun}", homes.join(" → "), times.join(" "), prices.join(" ")])
  }

  expect tab.texts(css("tbody td")) == cells
}

fn lamp_row(tab: BrowserTab) -> List<Text> {
  open_the_list(tab)
  tab.texts(css("tbody tr:nth-child(10) td"))
}

test "a thing that was bought from another buyer has each owner in its history" {
  is_given = each(false, true)
  gift: List<Move> = if is_given { [:ask(:lamp), :give_back(:lamp)] } else { [] }
  tab = end_of_day(waits(3) + [Move.buy_from_other(:lamp)] + gift)
  (room, end) = if is_given { ("#room-amos", ", and gave it back.") } else { ("#room-you", ".") }
  expect drawn_in(tab, "{room} .room") == [:lamp]
  expect tab.texts(css(".arrival"))
    == ["Mrs. Vance bought it for $16.50 at 1:50. You bought it from her for $24.75 at 2:00{end}"]
  expect tab.texts(css(".purses small"))[0]
    == "Her shop window has the quilt, step stool, storm lantern, percolator and lake painting, at triple the price."
  expect lamp_row(tab)
    == if is_given {
      ["The floor lamp", "Mrs. Vance → You → Amos", "1:50 2:00 2:30", "$16.50 $24.75 A gift"]
    } else {
      ["The floor lamp", "Mrs. Vance → You", "1:50 2:00", "$16.50 $24.75"]
    }
}

test "a broken word gets no present, and the accounts have both sides of the deal" {
  fond: List<Thing> = [
    :cot, :stool, :pot, :percolator, :lantern, :rocker, :treadle, :china, :records,
  ]
  sold: List<Move> = [:tell(:lamp, :fond), :buy(:lamp), :sell_to_other(:lamp)]
  tab = end_of_day(sold + uses_for(fond, :fond))
  expect tab.texts(css("#trust")) == ["18 of 20"] and drawn_in(tab, "#room-you .room") == []
  expect tab.has_text(css("#talk .speech"), "You told me what the floor lamp was for")
  expect tab.texts(css(".purses span"))[..4] == [
    "paid $16.50, took in $18",
    "came with $30, left with $31.50",
    "paid $53.25, took in $0",  // The quilt is $16.50, the painting $7.75 and her round $11.
    "came with $80, left with $26.75",
  ]
  expect lamp_row(tab) == ["The floor lamp", "You → Mrs. Vance", "1:05 1:05", "$16.50 $18"]

  tab.resize(320, 568)
  expect not tab.overflows_horizontally(css("html"))
  expect tab.bounding_box(css("table")).width <= tab.bounding_box(css(".purses")).width + 24.0
}
