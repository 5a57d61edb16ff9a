// Mrs. Vance's last round: what she buys, the news of it, and then what the page shows.
import test_tabs { css, open_tab }
import ../rules/claims/vocabulary { played, stated_round_minute, stated_sundown }
import ../rules/day { Record }
import ../rules/moves { Move }
import ../rules/sale { Sale }
import ../rules/things { Thing }
import ../rules/visits { Visit }
import ../words/news
import ./helpers/days {
  after, first_saturday, last_turn, no_visits, play, purchases, saturday, until_sundown, uses_for,
  waits, whole_day,
}
import ./helpers/tabs { news_shown, open_day, open_the_list, row, say_goodbye, wait_turns }

// What she bought on her round, in order, and for how many quarters.
fn haul(sale: Sale) -> List<(Thing, Int)> {
  for payment in sale.round {
    expect payment.payer == :dealer
      and payment.minute == stated_round_minute
      and sale.ledger.payments.has(payment)
  }

  sale.round.map(payment => (payment.thing, Int(payment.coins)))
}

const usual_haul: List<(Thing, Int)> = [(:percolator, 10), (:stool, 17), (:lantern, 17)]

test "at 6:45 she buys the three cheapest things, and the tin gets their prices" {
  before = after(first_saturday, waits(17))
  expect haul(before) == [] and before.ledger.purse(:dealer) == 157 and before.ledger.tin == 443

  sale = after(first_saturday, whole_day([]))
  expect haul(sale) == usual_haul and sale.things_in(:curb).size == 8
  expect sale.ledger.purse(:dealer) == 113 and sale.ledger.tin == 487
}

test "she leaves what's sold, and a tie goes to the earlier thing" {
  sale = after(first_saturday, waits(17) + [Move.buy(:percolator), Move.buy(:stool), Move.wait])
  expect sale.purse() == 120 - 9 - 16
  expect haul(sale) == [(:lantern, 17), (:pot, 20), (:cot, 30)] and sale.ledger.purse(:dealer) == 90
  expect sale.refusal(:buy(:trunk)) is none
}

test "a question that's under way raises her price, and so changes her order" {
  sale = after(first_saturday, waits(17) + [Move.ask(:lantern)])
  expect haul(sale) == [(:percolator, 12), (:stool, 17), (:lantern, 20)]
  expect sale.ledger.purse(:dealer) == 108
}

test "she passes over what's too dear, even by a question that's under way" {
  asks: List<Move> = [:ask(:percolator), :ask(:lantern), :ask(:pot)]

  // If the pot's story comes early, it also adds 13 quarters to her lamp.
  (moves, left) = each((asks + waits(15), 65), (asks[..2] + waits(15) + asks[2..], 78))
  sale = after(first_saturday, moves)
  expect haul(sale) == [(:stool, 20), (:lantern, 23), (:pot, 24)]
    and sale.ledger.purse(:dealer) == left
  expect played(sale, :say_goodbye).place(:percolator) == :home(:amos)
}

test "what she took can be bought from her, and she doesn't fill its place" {
  until_then = waits(17) + [Move.tell(:cot, :plain)]
  expect after(first_saturday, until_then).minute == stated_round_minute
    and haul(after(first_saturday, until_then)) == usual_haul

  sale = after(first_saturday, until_then + [Move.buy_from_other(:percolator)])
  expect sale.minute == 355 and sale.place(:percolator) == :home(:you)
  expect sale.purse() == 105 and sale.ledger.purse(:dealer) == 128 and sale.ledger.tin == 487
  expect after(sale, [:wait, :say_goodbye]).ledger == sale.ledger
}

test "she stops when she can't afford the next" {
  before = after(saturday(6), waits(17))
  sale = played(before, :wait)
  expect before.ledger.purse(:dealer) == 35 and sale.ledger.purse(:dealer) == 8
  expect haul(sale) == [(:percolator, 10), (:stool, 17)] and sale.place(:pot) == :lawn
}

// The bed is 190 quarters at 1:06. The table is 120 at 1:36, which leaves her 10, and 121 at 1:35.
test "she can spend her last coin, but can't be one short" {
  (decides, bought, left) = each((36, 1, 0), (35, 0, 9))
  start = Sale([
    Visit { buyer: :dealer, thing: :bed, arrives: 0, decides: 6 },
    Visit { buyer: :dealer, thing: :dinette, arrives: 0, decides },
  ])
  sale = after(start, until_sundown([]))
  expect haul(sale) == usual_haul[..bought] and sale.ledger.purse(:dealer) == left
}

test "she passes over what's held at 6:45, leaves no name, and doesn't come back for it" {
  five_to_six = waits(14) + uses_for([:cot, :pot, :china], :plain)
  (moves, until) =
    each((five_to_six[..16], 340), (five_to_six, stated_round_minute), (waits(17), stated_sundown))
  day = play(first_saturday, whole_day(moves + [Move.bid(:percolator, 10)]))
  expect day.turns[moves.size].after.offer(:percolator)?.until == until
  expect day.turns.all(turn => turn.after.name_on(:percolator) is none)

  sale = day.sale
  if until < stated_round_minute {
    expect haul(sale) == usual_haul
  } else {
    expect haul(sale) == [(:stool, 17), (:lantern, 17), (:pot, 20)]
    expect sale.place(:percolator) == :curb
  }
}

test "a visit that ends at 6:45, or a name that's called then, comes before her round" {
  start = Sale([
    Visit {
      buyer: :boy,
      thing: :percolator,
      arrives: 280,
      decides: each(330, stated_round_minute),
    },
  ])
  ten_to_six = waits(14) + [Move.tell(:bed, :plain), Move.tell(:cot, :plain)]
  sale = after(start, until_sundown(ten_to_six + [Move.bid(:percolator, 10)]))
  expect sale.place(:percolator) == :home(:boy)
    and sale.ledger.payment_for(:percolator)?.minute == stated_round_minute
  expect haul(sale) == [(:moon, 13), (:stool, 17), (:lantern, 17)]
}

test "her round lets the player sell her nothing new" {
  sale = after(first_saturday, waits(17) + [Move.buy(:percolator), Move.tell(:cot, :plain)])
  expect sale.refusal(:sell_to_other(:percolator)) == :unwanted
}

test "she buys nothing if all that's left is too dear" {
  sale = after(no_visits, Thing.all.map(thing => Move.ask(thing)))
  expect sale.minute == stated_sundown and haul(sale) == [] and sale.ledger.tin == 0
}

pub const warning =
  "At 6:45, Mrs. Vance will fill her car with the three cheapest things that Amos hasn't sold."

pub const she_bought = "Mrs. Vance made her last round at 6:45, and bought"

pub const usual_round =
  "{she_bought} the percolator for $2.50, the step stool for $4.25 and the storm lantern for $4.25."

test "her round is told as the clock reaches 6:45, and only then" {
  until_then = waits(17) + [Move.tell(:cot, :plain)]
  expect news.of(last_turn(first_saturday, until_then)) == [usual_round]
  expect news.of(last_turn(first_saturday, until_then + [Move.buy_from_other(:percolator)])) == []
}

test "the news says so if she bought fewer than three things, or nothing" {
  expect news.of(last_turn(saturday(6), until_sundown([])))[0]
    == "{she_bought} the percolator for $2.50 and the step stool for $4.25."

  // These leave nothing within her $8.75.
  sale = after(saturday(6), waits(17))
  cheap = purchases(sale.things_in(:lawn).filter(thing => thing.tag <= 18))
  expect news.of(last_turn(saturday(6), waits(17) + cheap + waits(1)))[0] == "{she_bought} nothing."
}

test "the notice of her round is up from 6:00 until 6:45, even after a reload" with test_tabs {
  tab = open_tab("/")
  expect tab.has_text(css(".welcome"), "At 6:45, Mrs. Vance makes a last round")
  wait_turns(tab, 14)
  expect tab.texts(css("#time, #notice")) == ["5:40 pm"]
  wait_turns(tab, 1)
  expect tab.texts(css("#time, #notice")) == ["6:00 pm", warning] and news_shown(tab).has(warning)
  wait_turns(tab, 2)
  tab.reload()
  expect tab.texts(css("#time, #notice")) == ["6:40 pm", warning]
  wait_turns(tab, 1)
  expect tab.texts(css("#time, #notice")) == ["7:00 pm"]
}

test "the notice can be read on any screen, and covers nothing" with test_tabs {
  tab = open_day(Record { moves: waits(16) + [Move.bid(:trunk, 28)] })
  for width in [320, 600, 1280] {
    tab.resize(width, 720)
    expect tab.texts(css("#lawn [role=note]")) == [warning]
      and not tab.overflows_horizontally(css("#notice"))

    (yard, notice) = (tab.bounding_box(css(".yard")), tab.bounding_box(css("#notice")))
    expect notice.y + notice.height <= yard.y + yard.height
    expect not tab.bounding_boxes(css(".stall, .tag, .slip")).any(box => box.overlaps(notice))
  }
}

test "the card, the diary and the ending treat her round like her other purchases" with test_tabs {
  tab = open_day(Record { moves: waits(17) })
  for label in ["The camp cot", "Making do until I have a bed", "The percolator"] {
    tab.click(label)
  }

  told = "Mrs. Vance made her last round at 6:45, and bought the percolator for $2.50, "
    + "the step stool for $4.25 and the storm lantern for $4.25."
  expect news_shown(tab) == [told]
  expect tab.texts(css("#time, #notice, #tag-percolator, #slip-percolator, #whereabouts"))
    == ["6:45 pm", "Sold", "Buy $3.75", "Mrs. Vance bought it for $2.50 at 6:45."]

  tab.click("Buy from Mrs. Vance for $3.75")
  expect tab.texts(css("#time, #purse")) == ["6:55 pm", "$26.25"]

  tab.click("Wait 5 minutes")
  say_goodbye(tab)
  open_the_list(tab)
  expect row(tab, 6) == ["The step stool", "Mrs. Vance", "6:45", "$4.25"]
  expect row(tab, 11) == ["The storm lantern", "Mrs. Vance", "6:45", "$4.25"]
  expect row(tab, 15) == ["The percolator", "Mrs. Vance → You", "6:45 6:45", "$2.50 $3.75"]

  tab.click("Diary")
  expect tab.texts(css(".diary .news li")).filter(item => item.contains("6:45")) == [told, warning]
}
