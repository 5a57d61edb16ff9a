// The other buyers' visits: what they buy, the news of them, and then what the page shows.
import test_tabs { css, open_tab, role }
import ../rules/claims/vocabulary { stated_round_minute, stated_sundown }
import ../rules/clock { time_of_day }
import ../rules/ledger { Payment }
import ../rules/lot { Place }
import ../rules/money { dollars }
import ../rules/moves { Move }
import ../rules/sale { Sale }
import ../rules/visits { Name, Visit }
import ../words/news
import ./helpers/days { after, first_saturday, last_turn, random_day, saturday, waits }
import ./helpers/tabs { ask, bid, buy, news_shown, wait_turns }
import ./last_round { she_bought, warning }

const dealer_at_quilt = Visit { buyer: :dealer, thing: :quilt, arrives: 0, decides: 50 }

test "another buyer pays the price at the minute that they decide, with nothing off for trust" {
  var sale = after(Sale([dealer_at_quilt]), [:tell(:bed, :fond), :ask(:lamp), :wait])
  expect sale.place(:quilt) == :lawn
  sale.play(:wait)
  expect sale.place(:quilt) == :home(:dealer)
  expect sale.ledger.payments == [Payment { payer: :dealer, thing: :quilt, coins: 96, minute: 50 }]
  expect sale.refusal(:ask(:quilt)) == :gone
}

test "another buyer can't have what is held for the player, even in the offer's last minute" {
  sale = after(Sale([dealer_at_quilt]), [:bid(:quilt, 75), :wait, :wait])
  expect sale.minute == 50 and sale.place(:quilt) == :lawn
  expect sale.name_on(:quilt) == Name { buyer: :dealer, decides: 55 }
}

test "another buyer can have it once the offer has lapsed" {
  late = Visit { ..dealer_at_quilt, decides: 55 }
  expect after(Sale([late]), [:bid(:quilt, 75), :wait, :wait, :wait]).place(:quilt)
    == :home(:dealer)
}

test "an offer that lapses during an insult keeps off only a buyer who decides by its deadline" {
  (decides, bought_at) = each((50, 55), (51, 51))
  moves: List<Move> = [
    :bid(:quilt, 75), :wait, :tell(:bed, :plain), :bid(:cot, 60), :bid(:quilt, 1),
  ]
  sale = after(Sale([Visit { ..dealer_at_quilt, decides }]), moves)
  expect sale.minute == 55 and sale.offer(:quilt) is none
  expect sale.place(:quilt) == :home(:dealer)
    and sale.ledger.payment_for(:quilt)?.minute == bought_at
}

test "another buyer can't have what is too dear, or what they can't afford" {
  boy_at_bed = Visit { buyer: :boy, thing: :bed, arrives: 0, decides: 50 }
  sale = after(Sale([dealer_at_quilt, boy_at_bed]), [:ask(:lamp), :ask(:records), :wait])
  expect sale.ledger.payments.is_empty()
  expect sale.is_dear(:quilt) and not sale.is_dear(:bed)
  expect sale.name_on(:quilt) is none and sale.name_on(:bed) is none
}

// Theo has 56 quarters. The cot is 57 until 3:05, and 56 from 3:06.
test "another buyer can spend their last coin, but can't be one short" {
  (decides, place, left) = each((125, Place.lawn, 56), (126, Place.home(:boy), 0))
  sale = after(Sale([Visit { buyer: :boy, thing: :cot, arrives: 0, decides }]), waits(7))
  expect sale.place(:cot) == place and sale.ledger.purse(:boy) == left
}

// Mr. Ortega has $3 left when he decides on the table at 5:55, and Theo has $1 at 6:30.
test "a buyer who is short is said to be, and the thing stays for sale" {
  expect news.of(last_turn(first_saturday, waits(15)))
    == ["Mr. Ortega couldn't afford the kitchen table.", warning]
  expect news.of(last_turn(first_saturday, waits(17)))
    == ["Theo couldn't afford the steamer trunk."]
  expect after(first_saturday, waits(17)).place(:dinette) == :lawn
}

// On the third Saturday, the last of these waits takes in both Theo's 6:30 and her 6:45.
test "a buyer who is short isn't said to have bought what Mrs. Vance then takes" {
  moves = [Move.buy(:percolator), Move.buy(:lantern), Move.tell(:bed, :plain)] + waits(17)
  expect after(saturday(3), moves).place(:pot) == :home(:dealer)
  expect news.of(last_turn(saturday(3), moves))[0] == "Theo couldn't afford the soup pot."
}

test "a buyer's news comes in the turn that reaches their minute, and only then" {
  to_ten_to_two: List<Move> = [:wait, :wait, :tell(:bed, :plain), :tell(:cot, :plain)]
  expect news.of(last_turn(first_saturday, to_ten_to_two[..3])) == []
  expect news.of(last_turn(first_saturday, to_ten_to_two))
    == ["Mrs. Vance bought the floor lamp for $16.50."]
  expect news.of(last_turn(first_saturday, to_ten_to_two + [Move.tell(:pot, :plain)])) == []
}

test "the news of other buyers is all true, and misses nothing" (seed: u32) {
  for turn in random_day(seed).turns {
    (before, after) = (turn.before, turn.after)
    var expected = List<Text>()
    for visit in before.visits {
      (who, what, thing) = (visit.buyer.title, "the {visit.thing.noun}", visit.thing)
      is_due = before.minute < visit.decides <= after.minute and before.place(thing) == :lawn
      if not is_due and before.lot(thing).waiting is none { continue }

      until = after.lot(thing).offer?.until else -1
      then = if until == stated_sundown {
        "when you say goodbye"
      } else {
        "at {time_of_day(until + 5)}"
      }

      if is_due and visit.decides <= until {
        whose = if visit.buyer == :dealer { "her" } else { "his" }
        expected.push(
          "{who} found {what} held for you, and left {whose} name on it, to decide {then}."
        )
      } else if not is_due and before.lot(thing).offer?.until != until {
        expected.push("{who} will now decide on {what} {then}.")
      }

      if after.lot(thing).waiting is not none { continue }
      expected.push(
        if turn.move == :buy(thing) {
          "{who}'s name comes off {what}."
        } else if after.place(thing) == :home(visit.buyer)
            and not after.round.any(it => it.thing == thing) {
          paid = after.ledger.payments.filter(it => it.thing == thing).sum(it => it.coins)
          "{who} bought {what} for {dollars(paid)}."
        } else if after.is_dear(thing) {
          "{who} wanted {what}, but Amos wouldn't part with it."
        } else {
          "{who} couldn't afford {what}."
        }
      )
    }

    if before.minute < 300 and after.minute >= 300 { expected.push(warning) }
    if before.minute < stated_round_minute and after.minute >= stated_round_minute {
      expected.push(match after.round.map(it => "the {it.thing.noun} for {dollars(it.coins)}") {
        [] => "{she_bought} nothing."
        [only] => "{she_bought} {only}."
        [first, second] => "{she_bought} {first} and {second}."
        [first, second, third] => "{she_bought} {first}, {second} and {third}."
        else => panic("she takes three things at most")
      })
    }

    words = ["her car", "bought", "wanted", "afford", " name ", "now decide"]
    expect news.of(turn).filter(item => words.any(word => item.contains(word))) == expected
  }
}

test "each buyer is announced once, on arriving, unless their thing has gone" (seed: u32) {
  turns = random_day(seed).turns
  for visit in turns[0].before.visits[1..] {
    arrival = turns.first_where(turn => turn.after.minute >= visit.arrives) else panic("no sundown")
    announced =
      turns.filter(turn => news.of(turn).has(news.eyeing(visit))).map(turn => turn.after.minute)
    is_unsold = arrival.after.place(visit.thing) == :lawn
    expect announced == if is_unsold { [arrival.after.minute] } else { [] }
  }
}

test "a buyer who comes for what's already the player's is announced, once" {
  until_two = [Move.buy(:lemon)] + waits(3)
  told = "Theo has come for the lemon tree, and finds that it's yours."
  expect not news.of(last_turn(first_saturday, until_two)).has(told)
    and news.of(last_turn(first_saturday, until_two + waits(1))) == [told]
  expect not news.of(last_turn(first_saturday, until_two + waits(2))).has(told)
}

const dealer = "Mrs. Vance will decide on the floor lamp at 1:50"

test "another buyer gives warning, and then buys" with test_tabs {
  tab = open_tab("/")
  expect tab.is_visible(role(:img, dealer))
  expect news_shown(tab) == ["Mrs. Vance is eyeing the floor lamp, and will decide at 1:50."]
  tab.click("The floor lamp")
  expect tab.is_visible("Mrs. Vance will try to buy it at 1:50.")
  wait_turns(tab, 2)
  expect news_shown(tab) == ["Mr. Ortega is eyeing the armchair, and will decide at 2:25."]
  wait_turns(tab, 1)
  expect news_shown(tab) == ["Mrs. Vance bought the floor lamp for $16.50."]
  expect tab.texts(css("#tag-lamp, #whereabouts"))
    == ["Sold", "Mrs. Vance bought it for $16.50 at 1:50."]
  expect not tab.is_visible(role(:img, dealer)) and tab.count(css("#ask, #buy, #bid")) == 0
}

test "an offer keeps another buyer off" with test_tabs {
  tab = open_tab("/")
  bid(tab, "The floor lamp", 60)
  expect tab.texts(css("#tag-lamp")) == ["$15 till 1:50"]
  wait_turns(tab, 2)
  expect news_shown(tab).has(
    "Mrs. Vance found the floor lamp held for you, and left her name on it, to decide at 1:55."
  )
  expect tab.is_visible("Buy for $15") and not tab.is_visible(role(:img, dealer))
}

test "making a thing too dear keeps another buyer off" with test_tabs {
  tab = open_tab("/")
  for name in ["The floor lamp", "The quilt", "The soup pot"] { ask(tab, name) }
  expect news_shown(tab).has("Mrs. Vance wanted the floor lamp, but Amos wouldn't part with it.")
  expect tab.texts(css("#tag-lamp")) == ["Too dear"]
}

test "a buyer leaves when the player gets there first" with test_tabs {
  tab = open_tab("/")
  buy(tab, "The floor lamp")
  expect tab.texts(css("#tag-lamp")) == ["Yours"] and tab.count(css(".visitor")) == 0
  wait_turns(tab, 3)
  expect news_shown(tab) == []
}

test "a card warns of another buyer only if they want that thing" with test_tabs {
  tab = open_tab("/")
  tab.click("The floor lamp")
  expect tab.count(css(".rival")) == 1
  tab.click("The quilt")
  expect tab.count(css(".rival")) == 0
}
