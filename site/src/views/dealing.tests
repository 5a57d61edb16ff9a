import test_tabs { BrowserTab, css, open_tab }
import ../tests/helpers/days { until_sundown, waits }
import ../tests/helpers/tabs { ask, bid, buy, news_shown, open_day, wait_turns }
import ../rules/day { Record }
import ../rules/moves { Move }

with test_tabs

const had_its_deal = "It has had its one deal for the day, so it can't be in another."

fn figures(tab: BrowserTab) -> List<Text> { tab.texts(css("#time, #purse, #trust")) }

fn faces(tab: BrowserTab) -> List<Text> {
  ["dealer", "nurse", "boy", "amos"]
    .filter(name => tab.count(css("#talk .portrait[data-person={name}]")) == 1)
    .map(name => "{name}")
}

test "the player sells to Mrs. Vance after a warning, and can't buy the thing back" {
  tab = open_tab("/")
  bid(tab, "The floor lamp", 60)
  expect tab.count(css("#deal, #no-deal")) == 0
  tab.click("Buy for $15")
  expect tab.texts(css("#terms, #warning")) == [
    "Mrs. Vance would pay you $17.75, which is Amos's price to a stranger.",
    "Amos will see, and it costs 2 trust.",
  ]

  tab.click("Sell to Mrs. Vance for $17.75")
  expect figures(tab) == ["1:20 pm", "$32.75", "0 of 20"] and news_shown(tab) == ["Trust −2."]
  expect faces(tab) == ["dealer", "amos"]
  expect tab.texts(css("#talk .speech")).map(speech => speech.cut(':').0) == ["Mrs. Vance", "Amos"]
  expect tab.texts(css("#whereabouts, #deal, #no-deal")) == [
    "You bought it for $15 at 1:10. You sold it to Mrs. Vance for $17.75 at 1:10.",
    had_its_deal,
  ]
}

test "nobody will buy a thing until they've come for it" {
  tab = open_tab("/")
  buy(tab, "The lemon tree")
  wait_turns(tab, 3)
  expect tab.texts(css("#deal, #no-deal"))
    == ["No other buyer has come for it, so there's nobody to sell it to."]
  wait_turns(tab, 1)
  tab.click("Sell to Theo for $8.50")
  expect figures(tab) == ["2:30 pm", "$29", "0 of 20"] and faces(tab) == ["boy", "amos"]
}

test "the card warns of a broken word, and Amos is hurt by it" {
  tab = open_day(Record { moves: [:tell(:lamp, :fond)] })
  buy(tab, "The floor lamp")
  expect tab.texts(css("#warning")) == [
    "Amos will see, and it costs 6 trust. Its use moved him, so you'd be breaking your word, and he'll give you no present today.",
  ]
  tab.click("Sell to Mrs. Vance for $18")
  expect news_shown(tab) == ["Trust −4."]
  expect tab.attribute(css("#talk .reaction .portrait"), "data-mood") == "hurt"
}

test "the player buys from Mrs. Vance, and can't sell the thing back" {
  tab = open_day(Record { moves: waits(3) })
  tab.click("The floor lamp")
  expect tab.texts(css("#terms, #warning")) == ["Mrs. Vance asks $24.75."]
  tab.click("Buy from Mrs. Vance for $24.75")
  expect figures(tab) == ["2:10 pm", "$5.25", "2 of 20"] and faces(tab) == ["dealer"]
  expect tab.texts(css("#deal, #no-deal")) == [had_its_deal]
  expect tab.has_text(css("#needs-title"), "has 1 of the 6")

  for label in [css("#ask"), "Give it back to him", "Give it to him"] { tab.click(label) }
  expect tab.texts(css("#trust, #tag-lamp")) == ["6 of 20", "His"] and faces(tab) == ["amos"]
}

test "Theo asks half for a thing whose story is passed on, and a reload changes nothing" {
  tab = open_tab("/")
  ask(tab, "The lemon tree")
  wait_turns(tab, 5)
  expect tab.texts(css("#whereabouts, #terms")) == [
    "Theo bought it for $9.50 at 3:00.",
    "Theo asks $4.75, which is half of what he paid, since you can pass on its story.",
  ]
  tab.click("Buy from Theo for $4.75")
  expect figures(tab) == ["3:10 pm", "$25.25", "3 of 20"]

  shown = tab.texts(css(".yard, #talk, .needs"))
  tab.reload()
  expect figures(tab) == ["3:10 pm", "$25.25", "3 of 20"]
  expect tab.texts(css(".yard, #talk, .needs")) == shown
}

test "the card gives the price, and says whose purse is short or that it's too late" {
  moon_too_dear: List<Move> = [:buy(:moon), :ask(:moon), :ask(:stool), :ask(:lemon)]
  (moves, name, terms, button) = each(
    (waits(5), "The armchair", "Mr. Ortega asks $36.", "You're $6 short"),
    (
      [Move.ask(:lamp)] + waits(4),
      "The floor lamp",
      "Mrs. Vance asks $29.50, and its story won't move her.",
      "Buy from Mrs. Vance for $29.50",
    ),
    // Theo has $4.50 left after the lemon tree. At 4:00 the moon lamp is $5.50, and three stories
    // add $3.25.
    (
      moon_too_dear + waits(6),
      "The moon lamp",
      "Theo would pay you $8.75, which is Amos's price to a stranger.",
      "Theo is $4.25 short",
    ),
  )
  tab = open_day(Record { moves })
  tab.click(name)
  expect tab.texts(css("#terms, #deal")) == [terms, button]
  expect tab.is_disabled(css("#deal")) == button.ends_with("short")
}

test "no deal can start at sundown" {
  tab = open_day(Record { moves: until_sundown([:buy(:lemon)]) })
  tab.click(each("The lemon tree", "The moon lamp"))
  expect tab.texts(css("#deal, #no-deal")) == ["It's sundown, so there's no time for a deal."]
}

test "a double click on buying doesn't sell the thing too" {
  tab = open_tab("/")
  tab.click("The floor lamp")
  tab.double_click(css("#buy"))
  expect figures(tab) == ["1:00 pm", "$12.75", "2 of 20"]
}
