// The ending: the two rooms, each thing's history, and the accounts.
import test_tabs { BrowserTab, css }
import ../rules/clock { time_of_day }
import ../rules/lot { Use }
import ../rules/money { dollars }
import ../rules/moves { Move }
import ../rules/people { Person }
import ../rules/things { Thing }
import ../words/epilogue { Summary }
import ../words/histories { History }
import ../words/scenes
import ./helpers/days { purchases, quiet_day, random_day, record_of, uses_for, waits }
import ./helpers/tabs { column, drawn_in, end_of_day, open_day, open_the_list, row }

// There's one for each need, and at 6:40 the purse covers them all.
const bargains: List<Thing> = [:cot, :stool, :trunk, :moon, :percolator, :lemon]

test "your room is a home only once all six of its needs are met" {
  titles = [0, 1, 2, 3, 4, 5, 6].map(
    met => epilogue.your_room(quiet_day([], last: bargains[..met]).sale).title
  )
  expect titles
    == ["Four walls", "A start", "A start", "A start", "Nearly a home", "Nearly a home", "A home"]
  expect epilogue.your_room(quiet_day([], last: bargains).sale).text
    == "It has everything that it needs."
}

test "a room that lacks one thing says which" {
  (missing, text) = each(
    (Thing.cot, "You sleep on your coat."),
    (Thing.stool, "You sit on the floor."),
    (Thing.trunk, "You eat over the sink."),
    (Thing.moon, "You go to bed when it gets dark."),
    (Thing.percolator, "You live on things that come in their own bag."),
    (Thing.lemon, "There's nothing here that you'd run back in for."),
  )
  expect epilogue.your_room(quiet_day([], last: bargains.filter(thing => thing != missing)).sale)
    == Summary { title: "Nearly a home", text }
}

test "six things don't make a home if two of them meet one need" {
  sale = quiet_day([], last: [:cot, :stool, :moon, :lantern, :percolator, :lemon]).sale
  expect epilogue.your_room(sale)
    == Summary { title: "Nearly a home", text: "You eat over the sink." }
}

test "what was given back meets no need of yours, and furnishes his room" {
  sale = quiet_day([:buy(:moon), :ask(:moon), :give_back(:moon)]).sale
  expect epilogue.your_room(sale).title == "Four walls"
    and epilogue.his_room(sale).title == "Something to look at"
}

test "his room is named for how much he kept" {
  lake: List<Move> = [:ask(:lantern), :ask(:painting), :ask(:percolator)]
  winter: List<Move> = [:ask(:lemon), :ask(:cot), :ask(:china)]
  (moves, kept, title) = each(
    (lake[..1], 0, "A clean break"),
    (lake[..2], 1, "Something to look at"),
    ([Move.buy(:lemon)] + lake, 2, "Something to look at"),
    (lake, 3, "A room that knows him"),
    (winter, 5, "A room that knows him"),
    (winter + [Move.ask(:lamp), Move.ask(:quilt)], 6, "The whole house, in one room"),
  )
  sale = quiet_day(moves).sale
  expect sale.things_in(:home(:amos)).size == kept and epilogue.his_room(sale).title == title
}

test "the ending tells what came of the use that the player named" {
  (use, sequel) = each(
    (Use.fond, "On Sundays you stay in it until noon, on principle."),
    (Use.plain, "It keeps you two feet off the floor, as promised."),
    (Use.sore, "You set the alarm for six, and feel faintly judged."),
  )
  day = quiet_day([:tell(:bed, use)], last: [:bed])
  expect histories.in_your_room(day).map(history => history.future) == [sequel]
}

test "each thing has its own use's sequel, and its past only if it was asked about" {
  day = quiet_day(
    [:tell(:cot, :sore), :ask(:pot), :tell(:lemon, :fond), :tell(:quilt, :plain)],
    last: [:lemon, :pot, :cot],
  )
  expect histories.in_your_room(day).map(history => "{history.past} {history.future}") == [
    "You never asked about it. It waits, folded, for bad news. You don't like to look at it.",
    "It went to and from the bakery for thirty years, never empty. You never told him what it was for.",
    "You never asked about it. The lemon made one small glass. A pip is coming up in a cup.",
  ]
}

test "his room blames only the questions that touched each thing" {
  day = quiet_day([:ask(:lemon), :ask(:armchair), :ask(:lantern)])
  expect histories.in_his_room(day) == [
    History {
      thing: :lemon,
      arrival: "Kept, because you asked about the lemon tree and storm lantern",
      past: "Ida grew it from a pip, and it flowered just in time.",
      future: "In October he picks the lemon himself.",
    },
  ]
}

test "his room doesn't give away a story that was never asked for" {
  day = quiet_day([:ask(:lantern), :ask(:painting)])
  expect histories.in_his_room(day).map(history => history.past) == ["You never heard its story."]
}

test "there are words for every turn, and for everything in both rooms" (seed: u32) {
  day = random_day(seed)
  for turn in day.turns { expect not scenes.scene(turn).speech.is_blank() }
  for history in histories.in_your_room(day) + histories.in_his_room(day) {
    expect not history.arrival.ends_with("the ")
  }
}

// From 6:10 on, these keep two cheap things out of Mrs. Vance's car, and on the lawn until sundown.
const two_holds: List<Move> = [:bid(:stool, 30), :bid(:lantern, 30)]

test "a player who only waits ends with two bare rooms" with test_tabs {
  tab = end_of_day([])
  expect tab.has_text(css("#room-you h2"), "Four walls")
  expect tab.has_text(css("#room-amos h2"), "A clean break")
  expect tab.count(css(".room .drawing")) == 0 and tab.count(css(".unlit")) == 2
  expect tab.has_text(css("#talk"), "I didn't catch your name")
}

test "each room has its own things, and their histories" with test_tabs {
  moves: List<Move> = [
    :buy(:moon), :ask(:moon), :give_back(:moon), :ask(:stool), :tell(:stool, :sore),
  ]
  tab = end_of_day(moves + waits(14) + two_holds, last: [:stool, :lantern])
  expect drawn_in(tab, "#room-you .room") == [:stool, :lantern]
  expect drawn_in(tab, "#room-amos .room") == [:quilt, :rocker, :moon]

  // At sundown each is $4, less 8% for a trust of 4. Two stories then add two fifths to the stool.
  expect tab.texts(css("#room-you .arrival"))
    == ["Bought for $4.75 at 7:00", "Bought for $3.50 at 7:00"]
  expect tab.texts(css("#room-you .history")) == [
    "Whatever Josie could reach from it, she could try. The fern looks sweet on it. The top shelf stays out of reach.",
    "You never asked about it. You never told him what it was for.",
  ]
  expect tab.texts(css("#room-amos .arrival")) == [
    "Kept, because you asked about the moon lamp and step stool",
    "Kept, because you asked about the moon lamp and step stool",
    "Bought for $7.50 at 1:00, and given back",
  ]
  expect tab.has_text(
    css("#room-you .summary"),
    "You sleep on your coat. You eat over the sink. You live",
  )
  expect tab.count(css(".unlit")) == 0
}

test "the purse can stretch to a whole home, and each room is summed up by what's in it"
    with test_tabs {
  var moves = List<Move>()
  for thing in [Thing.cot, Thing.stool, Thing.trunk, Thing.moon, Thing.records, Thing.painting] {
    moves += [Move.ask(thing), Move.tell(thing, :fond)]
  }

  tab = end_of_day(moves + waits(9) + purchases([:cot, :stool, :trunk, :lantern, :pot]))
  expect drawn_in(tab, "#room-you .room") == [:cot, :stool, :trunk, :lantern, :pot, :records]
  expect drawn_in(tab, "#room-amos .room") == [:quilt, :rocker, :moon]
  expect tab.has_text(css("#room-you h2"), "A home")
  expect tab.has_text(css("#room-amos h2"), "A room that knows him")
}

test "the ending takes the focus, and fits a phone" with test_tabs {
  tab = end_of_day([Move.ask(:moon), Move.ask(:stool)] + waits(14) + two_holds, last: [
    :stool, :lantern,
  ])
  expect tab.is_focused(css(".ending"))
  tab.resize(360, 700)
  open_the_list(tab)
  expect not tab.overflows_horizontally(css("html"))
  expect tab.bounding_box(css("table")).width <= tab.bounding_box(css(".purses")).width + 24.0
}

// Each sum is the thing's tag less 1% for each six minutes, rounded down to a quarter.
test "the accounts have every thing once, and the purses add up to the tin" with test_tabs {
  tab = end_of_day([:buy(:pot)])
  expect tab.texts(css(".purses span")) == [
    "paid $11.50, took in $0",
    "came with $30, left with $18.50",
    // The lamp is $16.50, the quilt $16.50, the painting $7.75 and her round $11.
    "paid $51.75, took in $0",
    "came with $80, left with $28.25",
    // The armchair is $24 and the bed $33, which leaves too little for the table.
    "paid $57, took in $0",
    "came with $60, left with $3",
    "paid $13, took in $0",  // The lemon tree is $8 and the moon lamp $5.
    "came with $14, left with $1",
    "holds $133.25",
  ]
  expect drawn_in(tab, ".curb") == [:cot, :rocker, :dinette, :treadle, :trunk, :china, :records]

  expect tab.texts(css(".purses small")) == [
    "Her shop window has the quilt, step stool, floor lamp, storm lantern, percolator and lake painting, at triple the price.",
    "He comes home from night shifts to the brass bed and armchair.",
    "His tree house now has the moon lamp and lemon tree.",
  ]

  open_the_list(tab)
  expect tab.count(css("tbody tr")) == 18
  expect row(tab, 1) == ["The brass bed", "Mr. Ortega", "4:10", "$33"]
  expect row(tab, 2) == ["The camp cot", "The curb", "—", "—"]
}

test "after a busy day, the rooms, the curb and the accounts show each thing where it is"
    with test_tabs {
  seed = u32(each(1..=8))
  day = random_day(seed)
  sale = day.sale
  tab = open_day(record_of(seed, day.turns))
  expect drawn_in(tab, "#room-you .room") == sale.things_in(:home(:you))
  expect drawn_in(tab, "#room-amos .room") == sale.things_in(:home(:amos))
  expect drawn_in(tab, ".curb") == sale.things_in(:curb)

  // What each person paid is added up from the books, where the page works it out from their purse.
  (payments, deals) = (sale.ledger.payments, sale.ledger.deals)
  var purses = List<Text>()
  for (person, brought) in [
    (Person.you, 30),
    (Person.dealer, 80),
    (Person.nurse, 60),
    (Person.boy, 14),
  ] {
    paid = payments.filter(payment => payment.payer == person).sum(payment => payment.coins)
      + deals.filter(deal => deal.buyer == person).sum(deal => deal.coins)
    taken = deals.filter(deal => deal.seller == person).sum(deal => deal.coins)
    purses.push("paid {dollars(paid)}, took in {dollars(taken)}")
    purses.push("came with ${brought}, left with {dollars(brought * 4 - paid + taken)}")
  }

  expect tab.texts(css(".purses span"))
    == purses + ["holds {dollars(payments.sum(payment => payment.coins))}"]

  open_the_list(tab)

  // Each owner is found by watching the thing move, and each price by watching the buyer's books.
  var cells = List<Text>()
  for thing in Thing.all {
    var homes = List<Text>(), times = List<Text>(), prices = List<Text>()
    for turn in day.turns.filter(turn => turn.before.place(thing) != turn.after.place(thing)) {
      (before, after) = (turn.before, turn.after)
      homes.push(if after.place(thing) is :home(owner) { owner.title } else { "The curb" })
      (time, price): (Text, Text) = if turn.move is :sell_to_other(it) | :buy_from_other(it)
          and it == thing {
        (time_of_day(before.minute), dollars((after.purse() - before.purse()).abs()))
      } else if before.place(thing) == :lawn and after.ledger.payment_for(thing) is some(payment) {
        (time_of_day(payment.minute), dollars(payment.coins))
      } else if turn.move == :give_back(thing) or after.place(thing) == :home(:you) {
        (time_of_day(before.minute), "A gift")
      } else {
        ("—", "—")
      }

      times.push(time)
      prices.push(price)
    }

    cells.extend(["The {thing.noun}", homes.join(" → "), times.join(" "), prices.join(" ")])
  }

  expect tab.texts(css("tbody td")) == cells
}

fn lamp_row(tab: BrowserTab) -> List<Text> {
  open_the_list(tab)
  row(tab, 10)
}

test "a thing that was bought from another buyer has each owner in its history" with test_tabs {
  is_given = each(false, true)
  gift: List<Move> = if is_given { [:ask(:lamp), :give_back(:lamp)] } else { [] }
  tab = end_of_day(waits(3) + [Move.buy_from_other(:lamp)] + gift)
  (room, end) = if is_given { ("#room-amos", ", and gave it back.") } else { ("#room-you", ".") }
  expect drawn_in(tab, "{room} .room") == [:lamp]
  expect tab.texts(css(".arrival"))
    == ["Mrs. Vance bought it for $16.50 at 1:50. You bought it from her for $24.75 at 2:00{end}"]
  expect tab.texts(css(".purses small"))[0]
    == "Her shop window has the quilt, step stool, storm lantern, percolator and lake painting, at triple the price."
  expect lamp_row(tab)
    == if is_given {
      ["The floor lamp", "Mrs. Vance → You → Amos", "1:50 2:00 2:30", "$16.50 $24.75 A gift"]
    } else {
      ["The floor lamp", "Mrs. Vance → You", "1:50 2:00", "$16.50 $24.75"]
    }
}

test "a broken word gets no present, and the accounts have both sides of the deal" with test_tabs {
  fond: List<Thing> = [
    :cot, :stool, :pot, :percolator, :lantern, :rocker, :treadle, :china, :records,
  ]
  sold: List<Move> = [:tell(:lamp, :fond), :buy(:lamp), :sell_to_other(:lamp)]
  tab = end_of_day(sold + uses_for(fond, :fond))
  expect tab.texts(css("#trust")) == ["18 of 20"] and drawn_in(tab, "#room-you .room") == []
  expect tab.has_text(css("#talk .speech"), "You told me what the floor lamp was for")
  expect tab.texts(css(".purses span"))[..4] == [
    "paid $16.50, took in $18",
    "came with $30, left with $31.50",
    "paid $53.25, took in $0",  // The quilt is $16.50, the painting $7.75 and her round $11.
    "came with $80, left with $26.75",
  ]
  expect lamp_row(tab) == ["The floor lamp", "You → Mrs. Vance", "1:05 1:05", "$16.50 $18"]

  tab.resize(320, 568)
  expect not tab.overflows_horizontally(css("html"))
  expect tab.bounding_box(css("table")).width <= tab.bounding_box(css(".purses")).width + 24.0
}

test "the list sorts by a thing's last sale, or by where it ended up" with test_tabs {
  lamp: List<Move> = [:buy(:lamp), :sell_to_other(:lamp)]
  pot: List<Move> = [:ask(:pot), :buy(:pot), :give_back(:pot)]
  tab = end_of_day(lamp + waits(3) + pot)
  open_the_list(tab)
  curb_is_last = List.filled(7, Text("The curb"))

  tab.click("Paid")
  expect [1, 7, 10, 11].map(number => (row(tab, number)[0], row(tab, number)[3])) == [
    ("The percolator", "$3"),
    ("The soup pot", "$11.50 A gift"),
    ("The floor lamp", "$17.25 $18"),
    ("The armchair", "$24"),
  ]
  expect column(tab, 2)[11..] == curb_is_last

  tab.click("Paid")
  expect column(tab, 1)[..2] == ["The armchair", "The floor lamp"]
  expect column(tab, 2)[11..] == curb_is_last

  tab.click("Went to")
  expect row(tab, 1)[..2] == ["The soup pot", "You → Amos"]
  expect column(tab, 2)[16..] == ["Theo", "Theo"]
}
