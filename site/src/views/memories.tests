import test_tabs { BrowserTab, css, open_tab, role }
import ../tests/helpers/tabs { ask, buy }

with test_tabs

fn threads_reach(tab: BrowserTab) -> List<Thing> {
  Thing.all.filter(thing => tab.count(css(".threads [data-to={thing.name}]")) > 0)
}

test "threads run only along memories that were stirred, and only to what's unsold" {
  tab = open_tab("/")
  buy(tab, "The percolator")
  tab.click("The steamer trunk")
  expect threads_reach(tab) == []
  tab.click(css("#ask"))
  expect threads_reach(tab) == [:bed, :stool, :lamp, :pot]
  expect tab.texts(css("#card .memory")) == ["Over the bakery"]
  tab.click("The camp cot")
  expect threads_reach(tab) == [] and tab.count(css("#card .memory")) == 0
}

test "a thing's hearts fill with stories from either of its memories" {
  tab = open_tab("/")
  ask(tab, "The soup pot")
  ask(tab, "The storm lantern")
  tab.click("The steamer trunk")
  expect tab.texts(css(".hearts")) == ["♥♥♡♡"]
  expect tab.texts(css(".memories h3 small"))
    == ["0 stories", "1 story", "1 story", "0 stories", "0 stories", "0 stories"]
  expect tab.is_visible(
    role(
      :img,
      "It's in the camp cot, steamer trunk, storm lantern, percolator, lake painting and lemon tree",
    )
  )
}

test "a memory counts all of its stories, though a thing's hearts stop at full" {
  tab = open_tab("/")
  for name in ["The step stool", "The rocking chair", "The moon lamp"] { ask(tab, name) }
  expect tab.texts(css(".hearts")) == ["♥♥"]
  expect tab.texts(css(".memories .of-josie h3 small")) == ["3 stories"]
}
