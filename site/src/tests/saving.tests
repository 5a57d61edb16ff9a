// The saved day: playing it again, and what the page says of one that is damaged.
import json
import test_tabs { BrowserTab, css, open_tab }
import ../rules/claims/vocabulary { stated_sundown }
import ../rules/day { Record }
import ../rules/moves { Move }
import ./helpers/days { half_a_day, purchases, random_day, record_of, until_sundown, whole_day }
import ./helpers/errands { Errand, errands }
import ./helpers/tabs { open_day, open_save, wait_turns }

test "a refused move isn't recorded" {
  var record = Record {}
  for move in [Move.ask(:bed), Move.ask(:bed), Move.say_goodbye] { record.add(move) }
  expect record.moves == [:ask(:bed)]
  expect record.replay().sale.minute == 20
}

test "a refused move in a saved day is skipped, and those after it still count" {
  day = Record { moves: [:buy(:bed), :ask(:cot), :ask(:cot), :say_goodbye, :wait] }.replay()
  expect day.turns.map(turn => turn.move) == [:ask(:cot), :wait] and day.sale.minute == 40
  expect day.left_out == 3
}

test "an older save that bought a cheap thing at sundown loses that move to her" {
  day = Record { moves: whole_day(until_sundown([]) + purchases([:stool, :pot])) }.replay()
  expect day.left_out == 1 and day.sale.is_over and day.sale.things_in(:home(:you)) == [:pot]
}

test "a move that's added to a record leaves the same day before it, with nothing left out" (
  saturday: u32,
  moves: List<Move>,
) {
  var record = Record { saturday, moves }
  day = record.replay()
  if day.sale.is_over { return }

  record.add(if day.sale.minute < stated_sundown { :wait } else { :say_goodbye })
  next = record.replay()
  expect next.left_out == 0 and next.turns[..next.turns.size - 1] == day.turns
}

test "a save that has lost any one character, or its end, has all its moves or can't be read" {
  seed = u32(each(1, 2))
  record = record_of(seed, random_day(seed).turns)
  whole = json.encode(record)
  expect Record.read(whole) == record
  for at in 0..whole.size {
    expect Record.read(whole[..at]) is none
    if Record.read(whole[..at] + whole[at + 1..]) is some(read) {
      expect read.moves.size == record.moves.size
    }
  }
}

test "the day outlasts a reload" with test_tabs {
  tab = open_tab("/")
  tab.click("Wait 20 minutes")
  tab.reload()
  expect tab.texts(css("#time")) == ["1:20 pm"]
}

test "a saved day that's damaged, or that cheats, can't break the rules" with test_tabs {
  tab = open_tab("/")
  tab.store(
    :local,
    "sundown",
    `{"moves":[{"buy":"bed"},{"buy":"pot"},{"buy":"pot"},"say_goodbye"]}`,
  )
  tab.reload()
  expect tab.texts(css("#purse, #tag-bed, #tag-pot")) == ["$18.50", "$46", "Yours"]
  tab.store(:local, "sundown", `{"moves":[{"bid":["pot",-40]}]}`)
  tab.reload()
  expect tab.texts(css("#time, #purse")) == ["1:00 pm", "$30"]
}

test "the day goes on when there's no room to save it, or the last save can't be read"
    with test_tabs {
  tab = open_day(Record {})
  if each(true, false) { tab.set_storage_full(true) } else { tab.store(:local, "sundown", "?") }
  wait_turns(tab, 3)
  expect tab.texts(css("#time")) == ["2:00 pm"]
}

fn losses(tab: BrowserTab) -> List<Text> { tab.texts(css("#talk #lost")) }

const unreadable = "Your saved day couldn't be read, so this is a fresh day."
const one_left_out = "1 move of your saved day was left out, because the rules don't allow it."

// This was a whole day while an insult still got a hold.
const old_save = `{"saturday":1,"moves":[{"bid":["lamp",1]},"wait","wait",{"buy":"lamp"}]}`

test "a saved move that's now refused is announced, until the next move" with test_tabs {
  tab = open_save(old_save)
  expect tab.texts(css("#time, #purse, #tag-lamp")) == ["1:50 pm", "$30", "Sold"]
  expect losses(tab) == [one_left_out]

  // Neither looking about nor a reload is a move.
  tab.click("The quilt")
  tab.reload()
  expect losses(tab) == [one_left_out]

  tab.click("Wait 20 minutes")
  expect losses(tab) == []
  tab.reload()
  expect tab.texts(css("#time")) == ["2:10 pm"] and losses(tab) == []
}

test "a day that was saved before buyers left names opens, without what they now get to first"
    with test_tabs {
  tab = open_save(
    `{"saturday":1,"moves":[{"bid":["lamp",35]},"wait","wait","wait",{"buy":"lamp"},{"buy":"pot"}]}`
  )
  expect tab.texts(css("#time, #tag-lamp, #tag-pot")) == ["2:10 pm", "Sold", "Yours"]
  expect losses(tab) == [one_left_out]
}

test "the note counts the moves left out, even on the ending, and any control takes it away"
    with test_tabs {
  set_time_limit(3m)
  errand = errands()[each(0..errands().size)]
  tab = Errand { ..errand, moves: [Move.buy(:bed), Move.say_goodbye] + errand.moves }.set_out()
  expect losses(tab)
    == ["2 moves of your saved day were left out, because the rules don't allow them."]
  tab.click(errand.last)
  expect losses(tab) == []
  tab.reload()
  expect losses(tab) == []
}

test "a save that can't be read is announced, until the next move" with test_tabs {
  tab = open_save(
    each(
      old_save[..old_save.size / 2],
      "",
      "null",
      `{"moves":["wait","dance"]}`,
      `{"saturday":1,"mover":["wait"]}`,
    )
  )
  expect tab.texts(css("#time, #purse")) == ["1:00 pm", "$30"] and losses(tab) == [unreadable]
  tab.reload()
  expect losses(tab) == [unreadable]

  tab.click("Wait 20 minutes")
  expect losses(tab) == []
  tab.reload()
  expect tab.texts(css("#time")) == ["1:20 pm"] and losses(tab) == []
}

test "a first visit, or a save that loads whole, gets no note" with test_tabs {
  expect losses(open_tab("/")) == []
  expect losses(open_day(each(Record {}, half_a_day(1), half_a_day(2)))) == []
}

test "the note goes at the next move even if there's no room to save that" with test_tabs {
  tab = open_save(each(old_save, "?"))
  tab.set_storage_full(true)
  expect losses(tab).size == 1
  tab.click("Wait 20 minutes")
  expect losses(tab) == []
}

test "if the save is damaged while the page is open, its day goes on and isn't called fresh"
    with test_tabs {
  tab = open_day(Record { moves: [:wait] })
  tab.store(:local, "sundown", "?", is_heard: each(false, true))
  expect tab.texts(css("#time")) == ["1:20 pm"] and losses(tab) == []
  tab.click("Wait 20 minutes")
  tab.reload()
  expect tab.texts(css("#time")) == ["1:40 pm"] and losses(tab) == []
}

test "a press that finds a day with a refused move in place of its own says both things"
    with test_tabs {
  tab = open_day(Record { moves: [:wait] })
  tab.store(:local, "sundown", old_save, is_heard: false)
  tab.click("Wait 20 minutes")
  expect tab.count(css("#dropped")) == 1 and losses(tab) == [one_left_out]
}

test "a move in one tab takes the note from the other" with test_tabs {
  (first, second) = (open_save(each(old_save, "?")), open_tab("/"))
  expect losses(first).size == 1 and losses(second).size == 1
  second.click("Wait 20 minutes")
  expect losses(first) == []
}
