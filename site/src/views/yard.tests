import test_tabs { BoundingBox, BrowserTab, css, open_tab, role, wait }
import ../tests/helpers/days { waits }
import ../tests/helpers/tabs {
  ask, bid, buy, news_shown, open_day, open_the_list, say_goodbye, wait_turns,
}
import ../rules/day { Record }
import ../rules/moves { Move }

with test_tabs

const dealer = "Mrs. Vance will decide on the floor lamp at 1:50"

test "another buyer gives warning, and then buys" {
  tab = open_tab("/")
  expect tab.is_visible(role(:img, dealer))
  expect news_shown(tab) == ["Mrs. Vance is eyeing the floor lamp, and will decide at 1:50."]
  tab.click("The floor lamp")
  expect tab.is_visible("Mrs. Vance will try to buy it at 1:50.")
  wait_turns(tab, 2)
  expect news_shown(tab) == ["Mr. Ortega is eyeing the armchair, and will decide at 2:25."]
  wait_turns(tab, 1)
  expect news_shown(tab) == ["Mrs. Vance bought the floor lamp for $16.50."]
  expect tab.texts(css("#tag-lamp, #whereabouts"))
    == ["Sold", "Mrs. Vance bought it for $16.50 at 1:50."]
  expect not tab.is_visible(role(:img, dealer)) and tab.count(css("#ask, #buy, #bid")) == 0
}

test "an offer keeps another buyer off" {
  tab = open_tab("/")
  bid(tab, "The floor lamp", 60)
  expect tab.texts(css("#tag-lamp")) == ["$15 till 1:50"]
  wait_turns(tab, 2)
  expect news_shown(tab).has(
    "Mrs. Vance found the floor lamp held for you, and left her name on it, to decide at 1:55."
  )
  expect tab.is_visible("Buy for $15") and not tab.is_visible(role(:img, dealer))
}

test "the lawn and the card show a name until its buyer has decided" {
  tab = open_tab("/")
  bid(tab, "The floor lamp", 35)
  expect tab.count(css(".slip")) == 0
  wait_turns(tab, 2)
  expect tab.texts(css("#time, #tag-lamp, #slip-lamp, .rival")) == [
    "1:50 pm",
    "$15.75 held",  // His price has fallen below his offer of $16.
    "Mrs. Vance at 1:55",
    "Mrs. Vance's name is on it, to decide at 1:55.",
  ]

  is_renewed = each(false, true)
  if is_renewed {
    bid(tab, "The floor lamp", 35)
    expect tab.texts(css("#slip-lamp, .rival"))
      == ["Mrs. Vance at 2:45", "Mrs. Vance's name is on it, to decide at 2:45."]
    wait_turns(tab, 2)
  }

  wait_turns(tab, 1)
  expect not tab.has_text(css(".yard"), "Mrs. Vance") and tab.count(css(".rival")) == 0
  expect tab.texts(css("#whereabouts"))
    == ["Mrs. Vance bought it for {if is_renewed { "$14.75 at 2:45" } else { "$16.25 at 1:55" }}."]
}

test "a name on what's held until sundown says so, and its buyer takes the thing at goodbye" {
  tab = open_day(Record { moves: [Move.buy(:lemon)] + waits(16) })
  bid(tab, "The steamer trunk", 28)
  wait_turns(tab, 1)
  tab.click("Wait 10 minutes")
  expect tab.texts(css(".slip, .rival"))
    == ["Theo at goodbye", "Theo's name is on it, to decide when you say goodbye."]
  expect not tab.is_disabled(css("#buy"))
  say_goodbye(tab)
  expect news_shown(tab) == ["Theo bought the steamer trunk for $7."]
}

test "making a thing too dear keeps another buyer off" {
  tab = open_tab("/")
  for name in ["The floor lamp", "The quilt", "The soup pot"] { ask(tab, name) }
  expect news_shown(tab).has("Mrs. Vance wanted the floor lamp, but Amos wouldn't part with it.")
  expect tab.texts(css("#tag-lamp")) == ["Too dear"]
}

test "a buyer leaves when the player gets there first" {
  tab = open_tab("/")
  buy(tab, "The floor lamp")
  expect tab.texts(css("#tag-lamp")) == ["Yours"] and tab.count(css(".visitor")) == 0
  wait_turns(tab, 3)
  expect news_shown(tab) == []
}

test "a tag puts a deadline only on an amount that he has promised" {
  tab = open_tab("/")
  bid(tab, "The floor lamp", 68)
  expect tab.texts(css("#tag-lamp")) == ["$17 till 1:50"]

  // His price falls below the offer, but that won't last until 1:50 if a story lifts it again.
  wait_turns(tab, 1)
  expect tab.texts(css("#tag-lamp")) == ["$16.25 held"]
  ask(tab, "The floor lamp")
  expect tab.texts(css("#time, #tag-lamp")) == ["1:50 pm", "$17 till 1:50"]
}

test "a tag says on a phone too how long its offer lasts, or that the thing is held" {
  tab = open_tab("/")
  tab.resize(360, 700)
  bid(tab, "The floor lamp", 68)
  expect tab.is_visible(css("#tag-lamp small", text: "till 1:50"))
  wait_turns(tab, 1)
  expect tab.is_visible(css("#tag-lamp small", text: "held"))
}

test "the lawn marks what can be sold or bought in a deal, until that's done or it's sundown" {
  tab = open_day(Record { moves: [Move.buy(:lemon)] + waits(5) })

  // The $20.50 that's left won't buy the lamp or the armchair, until the lemon tree is sold.
  expect tab.texts(css(".slip")) == ["Sell $8.25"] and tab.count(css("#slip-lemon")) == 1
  for label in ["The lemon tree", "Sell to Theo for $8.25"] { tab.click(label) }
  expect tab.texts(css(".slip")) == ["Buy $24.75"] and tab.count(css("#slip-lamp")) == 1
  wait_turns(tab, 12)
  expect tab.count(css(".slip")) > 0
  tab.click("Wait 10 minutes")
  expect tab.count(css(".slip")) == 0
}

const warning =
  "At 6:45, Mrs. Vance will fill her car with the three cheapest things that Amos hasn't sold."

test "the notice of her round is up from 6:00 until 6:45, even after a reload" {
  tab = open_tab("/")
  expect tab.has_text(css(".welcome"), "At 6:45, Mrs. Vance makes a last round")
  wait_turns(tab, 14)
  expect tab.texts(css("#time, #notice")) == ["5:40 pm"]
  wait_turns(tab, 1)
  expect tab.texts(css("#time, #notice")) == ["6:00 pm", warning] and news_shown(tab).has(warning)
  wait_turns(tab, 2)
  tab.reload()
  expect tab.texts(css("#time, #notice")) == ["6:40 pm", warning]
  wait_turns(tab, 1)
  expect tab.texts(css("#time, #notice")) == ["7:00 pm"]
}

test "the notice can be read on any screen, and covers nothing" {
  tab = open_day(Record { moves: waits(16) + [Move.bid(:trunk, 28)] })
  for width in [320, 600, 1280] {
    tab.resize(width, 720)
    expect tab.texts(css("#lawn [role=note]")) == [warning]
      and not tab.overflows_horizontally(css("#notice"))

    (yard, notice) = (tab.bounding_box(css(".yard")), tab.bounding_box(css("#notice")))
    expect notice.y + notice.height <= yard.y + yard.height
    expect not tab.bounding_boxes(css(".stall, .tag, .slip")).any(box => box.overlaps(notice))
  }
}

test "the card, the diary and the ending treat her round like her other purchases" {
  tab = open_day(Record { moves: waits(17) })
  for label in ["The camp cot", "Making do until I have a bed", "The percolator"] {
    tab.click(label)
  }

  told = "Mrs. Vance made her last round at 6:45, and bought the percolator for $2.50, "
    + "the step stool for $4.25 and the storm lantern for $4.25."
  expect news_shown(tab) == [told]
  expect tab.texts(css("#time, #notice, #tag-percolator, #slip-percolator, #whereabouts"))
    == ["6:45 pm", "Sold", "Buy $3.75", "Mrs. Vance bought it for $2.50 at 6:45."]

  tab.click("Buy from Mrs. Vance for $3.75")
  expect tab.texts(css("#time, #purse")) == ["6:55 pm", "$26.25"]

  tab.click("Wait 5 minutes")
  say_goodbye(tab)
  open_the_list(tab)
  expect tab.texts(css("tbody tr:nth-child(6) td"))
    == ["The step stool", "Mrs. Vance", "6:45", "$4.25"]
  expect tab.texts(css("tbody tr:nth-child(11) td"))
    == ["The storm lantern", "Mrs. Vance", "6:45", "$4.25"]
  expect tab.texts(css("tbody tr:nth-child(15) td"))
    == ["The percolator", "Mrs. Vance → You", "6:45 6:45", "$2.50 $3.75"]

  tab.click("Diary")
  expect tab.texts(css(".diary .news li")).filter(item => item.contains("6:45")) == [told, warning]
}
