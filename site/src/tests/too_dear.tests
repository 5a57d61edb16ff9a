// What has become too dear to part with.
import test_tabs { css, open_tab }
import ../rules/day { Record }
import ../rules/lot { Use }
import ../rules/moves { Move }
import ../rules/things { Thing }
import ./helpers/days { after, no_visits, uses_for }
import ./helpers/tabs { ask, buy, news_shown, open_day }

test "each thing goes off the market after two to four stories from its memories" {
  for thing in Thing.all {
    related = Thing.all.filter(other => other.memory == thing.memory or other.memory == thing.echo)
    asks = related.map(other => Move.ask(other))
    expect after(no_visits, asks[..1]).refusal(:buy(thing)) != :too_dear
    expect after(no_visits, asks[..4]).refusal(:buy(thing)) == :too_dear
  }
}

test "what is too dear takes both a fond use and enough trust" {
  var sale = after(no_visits, [:ask(:rocker), :ask(:stool)])
  expect sale.refusal(:buy(:moon)) == :too_dear
  sale = after(sale, uses_for([:moon, :stool], :fond) + [Move.ask(:lantern)])
  expect sale.trust == 9 and sale.refusal(:buy(:moon)) == :too_dear
  sale.play(:ask(:trunk))
  expect sale.refusal(:buy(:moon)) is none
  expect sale.refusal(:buy(:rocker)) == :too_dear
}

test "a second story makes related things too dear, but not one that's already bought"
    with test_tabs {
  tab = open_tab("/")
  buy(tab, "The moon lamp")
  ask(tab, "The step stool")
  ask(tab, "The rocking chair")
  expect news_shown(tab).has("Now too dear to part with: the quilt and rocking chair.")
  expect tab.is_disabled("He won't sell it")
}

test "the card says what it would take to buy a thing that's too dear" with test_tabs {
  tab = open_tab("/")
  ask(tab, "The step stool")
  tab.click("Reaching what I shouldn't")
  ask(tab, "The moon lamp")
  expect tab.has_text(css("#dear"), "unless its use moves him and his trust is 10 or more")
  tab.click("Me. I don't like the dark")
  expect tab.has_text(css("#dear"), "until his trust is 10") and tab.is_disabled(css("#buy"))
  tab.click("The good china")
  tab.click("Toast")
  tab.click("The moon lamp")
  expect tab.has_text(css("#dear"), "anyone but you") and not tab.is_disabled(css("#buy"))

  // At 1:55 and a trust of 10 it's 23 quarters, and two stories make that 32.
  expect tab.texts(css("#tag-moon, #tag-quilt")) == ["$8", "Too dear"]
}

test "the card gives no hope of a thing that's too dear, once the wrong use is named"
    with test_tabs {
  tab = open_day(Record {
    moves: [:ask(:stool), :ask(:moon), :tell(:moon, each(Use.plain, Use.sore))],
  })

  tab.click("The moon lamp")
  expect tab.texts(css("#dear, #buy"))
    == ["It's too dear to part with, for the use that you named.", "He won't sell it"]
}
