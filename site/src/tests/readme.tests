// The example in README.md, press by press. If a figure changes here, change it there too.
import test_tabs { css, open_tab }
import ./helpers/tabs { figures, talk }

test "your first purchase goes as README.md shows" with test_tabs {
  tab = open_tab("/")
  expect figures(tab) == ["1:00 pm", "$30", "2 of 20"]

  tab.click("The soup pot")
  expect tab.texts(css("#tag-lamp, #tag-pot")) == ["$17.25", "$11.50"]

  tab.click(css("button", text: "Ask about it 20 min"))
  expect tab.has_text(talk, "full of soup")
  expect figures(tab) == ["1:20 pm", "$30", "3 of 20"]
  expect tab.texts(css("#tag-lamp, #tag-pot")) == ["$19", "$12.75"]

  tab.click("Taking soup to the neighbors")
  expect figures(tab) == ["1:25 pm", "$30", "5 of 20"] and tab.texts(css("#tag-pot")) == ["$12.25"]

  tab.click("Bid $9")
  expect tab.has_text(talk, "Oh, go on, then.")
  expect tab.texts(css("#time, #tag-pot")) == ["1:35 pm", "$9 till 2:15"]

  tab.click("Buy for $9")
  expect tab.texts(css("#purse, #needs-title"))
    == ["$21", "Your apartment has 1 of the 6 things it needs"]
}
