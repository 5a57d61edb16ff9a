// Asking for a story, and the memories that it stirs.
import test_tabs { BrowserTab, css, open_tab, role }
import ../rules/day { Record }
import ../rules/moves { Move }
import ../rules/things { Thing }
import ../words/news
import ../words/scenes
import ../words/stories
import ./helpers/days { after, first_saturday, last_turn, no_visits, waits }
import ./helpers/tabs { ask, buy, news_shown, open_day }

test "a story earns trust, and raises the price of just the things that share its memory" {
  sale = after(no_visits, [:ask(:trunk)])
  expect sale.minute == 20 and sale.trust == 3
  raised = Thing.all.filter(thing => sale.price(thing).on_for_memories > 0)
  expect raised == [:bed, :stool, :trunk, :lamp, :pot, :percolator]
  expect sale.refusal(:ask(:trunk)) == :already_done
}

test "each question gets that thing's own story" {
  for thing in Thing.all {
    expect scenes.scene(last_turn(first_saturday, [:ask(thing)])).speech == stories.story(thing)
  }
}

test "a story's news leaves out what's sold, and what was too dear already" {
  expect news.of(last_turn(first_saturday, [
    :buy(:stool), :ask(:rocker), :ask(:stool), :ask(:moon),
  ]))[..3]
    == [
      "Trust +1.",
      "You've stirred “When Josie was small”, which adds to the price of the quilt, armchair, "
        + "rocking chair, kitchen table and moon lamp.",
      "Now too dear to part with: the armchair.",
    ]
}

test "asking gets a story, and the card shows what that did to the price" with test_tabs {
  tab = open_tab("/")
  ask(tab, "The steamer trunk")
  expect tab.has_text(css("#talk .speech"), "Lisbon by Tuesday")
  expect news_shown(tab) == [
    "Trust +1.",
    "You've stirred “Over the bakery”, which adds to the price of the brass bed, step stool, "
      + "steamer trunk, floor lamp, soup pot and percolator.",
  ]

  // At 1:20 it's 3% off 72 quarters, then 6% off the 69 that are left, and then a fifth on 64.
  expect tab.texts(css(".working dd")) == ["$18", "−$0.75", "−$1.25", "+$3", "$19"]
  expect tab.texts(css("#tag-trunk, #tag-cot")) == ["$19", "$16"]
  expect tab.count(css("#ask")) == 0 and tab.is_visible("What he told you")
}

test "a story raises a price even where its own time and trust take off more than a fifth"
    with test_tabs {
  uses: List<Move> = [:tell(:bed, :fond), :tell(:cot, :plain)]
  tab = open_day(Record { moves: uses + waits(14) })
  expect tab.texts(css("#time, #tag-percolator")) == ["5:50 pm", "$2.75"]
  ask(tab, "The percolator")
  expect news_shown(tab)
    .any(item => item.contains("adds to the price of") and item.contains("percolator"))
  expect tab.texts(css("#tag-percolator")) == ["$3"]
  expect tab.texts(css(".working dd")) == ["$6", "−$3.25", "−$0.50", "+$0.75", "$3"]
}

test "the card says how long each move takes, and keeps the story that he told" with test_tabs {
  tab = open_tab("/")
  tab.click("The camp cot")
  expect tab.texts(css("#ask small, .uses small, .haggling small"))
    == ["20 min", "5 min, and only once", "10 min, 2 bids left"]
  tab.click(css("#ask"))
  tab.click("What he told you")
  expect tab.has_text(css(".story"), "Eleven weeks.")
  expect tab.texts(css(".story")) == tab.texts(css("#talk .speech"))
}

fn threads_reach(tab: BrowserTab) -> List<Thing> {
  Thing.all.filter(thing => tab.count(css(".threads [data-to={thing.name}]")) > 0)
}

test "threads run only along memories that were stirred, and only to what's unsold" with test_tabs {
  tab = open_tab("/")
  buy(tab, "The percolator")
  tab.click("The steamer trunk")
  expect threads_reach(tab) == []
  tab.click(css("#ask"))
  expect threads_reach(tab) == [:bed, :stool, :lamp, :pot]
  expect tab.texts(css("#card .memory")) == ["Over the bakery"]
  tab.click("The camp cot")
  expect threads_reach(tab) == [] and tab.count(css("#card .memory")) == 0
}

test "a thing's hearts fill with stories from either of its memories" with test_tabs {
  tab = open_tab("/")
  ask(tab, "The soup pot")
  ask(tab, "The storm lantern")
  tab.click("The steamer trunk")
  expect tab.texts(css(".hearts")) == ["♥♥♡♡"]
  expect tab.texts(css(".memories h3 small"))
    == ["0 stories", "1 story", "1 story", "0 stories", "0 stories", "0 stories"]
  expect tab.is_visible(
    role(
      :img,
      "It's in the camp cot, steamer trunk, storm lantern, percolator, lake painting and lemon tree",
    )
  )
}

test "a memory counts all of its stories, though a thing's hearts stop at full" with test_tabs {
  tab = open_tab("/")
  for name in ["The step stool", "The rocking chair", "The moon lamp"] { ask(tab, name) }
  expect tab.texts(css(".hearts")) == ["♥♥"]
  expect tab.texts(css(".memories .of-josie h3 small")) == ["3 stories"]
}
