// Buying from Amos, the needs that it meets, and giving a thing back to him.
import test_tabs { css, open_tab, role }
import ../rules/money { dollars }
import ../rules/moves { Move }
import ../rules/things { Thing }
import ../views/labels
import ../words/scenes
import ./helpers/days { after, first_saturday, last_turn, no_visits, random_day }
import ./helpers/tabs { buy }

test "buying takes the price from the purse" {
  sale = after(no_visits, [:buy(:lantern)])
  expect sale.purse() == 120 - 38 and sale.ledger.tin == 38
  expect sale.things_in(:home(:you)) == [:lantern]
  expect sale.refusal(:buy(:lantern)) == :gone
  expect sale.refusal(:buy(:bed)) == :too_poor
  expect sale.refusal(:ask(:lantern)) is none
}

test "the player can spend their last coin too" {
  sale = after(no_visits, [:tell(:bed, :sore), :buy(:records)])
  expect sale.place(:records) == :home(:you) and sale.purse() == 0
}

test "a thing can be given back once its story is known, and there is no refund" {
  var sale = after(no_visits, [:buy(:moon)])
  expect sale.refusal(:give_back(:moon)) == :unheard
  sale.play(:ask(:moon))
  sale.play(:give_back(:moon))
  expect sale.place(:moon) == :home(:amos) and sale.trust == 6 and sale.purse() == 90
  expect sale.refusal(:give_back(:moon)) == :gone
}

test "the amount that the player is said to pay is what left the purse" (seed: u32) {
  for turn in random_day(seed).turns {
    :buy(thing) = turn.move else continue
    spent = turn.before.purse() - turn.after.purse()
    expect scenes.scene(turn).deed == "You pay {dollars(spent)} for the {thing.noun}."
  }
}

test "what he says on selling depends on what the thing has come to mean" {
  friendship: List<Move> = [:tell(:moon, :fond), :tell(:pot, :fond), :tell(:cot, :fond)]
  stirring: List<Move> = [:ask(:moon), :ask(:stool), :buy(:moon)]
  expect scenes.scene(last_turn(first_saturday, [:buy(:moon)])).speech.starts_with("Sold.")
  expect scenes.scene(last_turn(first_saturday, [:ask(:moon), :buy(:moon)])).speech
    .starts_with("Well, you know what it is")
  expect scenes.scene(last_turn(first_saturday, friendship + stirring)).speech
    .starts_with("I didn't think I could.")
}

// This tries to buy each thing, so it doesn't share the label's way of working out a price.
test "a tag shows what buying would take from the purse, or why the thing can't be had" (
  seed: u32,
) {
  turns = random_day(seed).turns
  for turn in turns[..turns.size - 1] {
    sale = turn.after
    for thing in Thing.all {
      shown = labels.label(sale, thing)
      expect (shown.kind == :held) == (sale.offer(thing) is not none)
      match sale.refusal(:buy(thing)) {
        none => {
          var next = copy sale
          next.play(:buy(thing))
          expect shown.text == dollars(sale.purse() - next.purse())
        }
        some(:too_dear) => expect shown.text == "Too dear"
        some(:gone) => expect shown.text == match sale.place(thing) {
          :home(:you) => "Yours"
          :home(:amos) => "His"
          else => "Sold"
        }
        else => expect shown.text.starts_with("$")
      }
    }
  }
}

test "buying takes what the button says, and then the purse runs short" with test_tabs {
  tab = open_tab("/")
  tab.click("The armchair")
  tab.click("Buy for $26.75")
  expect tab.texts(css("#time, #purse")) == ["1:00 pm", "$3.25"]
  expect tab.texts(css("#talk .deed")) == ["You pay $26.75 for the armchair."]
  tab.click("The percolator")
  expect tab.is_disabled("You're $2.50 short")
}

test "two things for one need count once" with test_tabs {
  tab = open_tab("/")
  for name in ["The moon lamp", "The storm lantern", "The percolator"] { buy(tab, name) }
  expect tab.texts(css("#needs-title")) == ["Your apartment has 2 of the 6 things it needs"]
  expect tab.is_visible(role(:img, "Something for the kitchen: percolator"))
  expect tab.is_visible(role(:img, "Somewhere to sleep: nothing yet"))
}

test "a thing can be given back once its story is known, and only after a yes" with test_tabs {
  tab = open_tab("/")
  buy(tab, "The moon lamp")
  expect not tab.is_visible("Give it back to him")
  tab.click(css("#ask"))
  tab.click("Give it back to him")
  tab.press("escape")
  expect tab.texts(css("#tag-moon")) == ["Yours"]
  tab.click("Give it back to him")
  tab.click("Give it to him")
  expect tab.texts(css("#purse, #trust, #tag-moon")) == ["$22.50", "6 of 20", "His"]
  expect tab.is_visible("You bought it for $7.50 at 1:00, and gave it back.")
}

test "just the picked thing's need is highlighted, and a slot has the first thing that meets it"
    with test_tabs {
  tab = open_tab("/")
  tab.click("The moon lamp")
  expect tab.texts(css(".needs .wanted")) == ["Light"]
  tab.click(css("#buy"))
  buy(tab, "The storm lantern")
  tab.click("Put it down")
  expect tab.texts(css("#purse")) == ["$13"] and tab.count(css(".needs .wanted")) == 0
  expect tab.is_visible(role(:img, "A light: storm lantern"))
}
