// The page's state: the day that's being played, and what the player is looking at.
import storage
import widgets/dialog
import ./rules/day { Record }
import ./rules/money { dollars }
import ./rules/moves { Move }
import ./rules/things { Thing }
import ./words/phrases { the }
import ./words/scenes

live saved = storage.slot("sundown", Record {})

pub live saturday = @saved.value.saturday
pub live day = @saved.value.replay()
pub live sale = @day.sale

pub live visitors = @sale.visits.filter(visit => {
  visit.is_under_way(@sale.minute) and @sale.place(visit.thing) == :lawn
})

pub live scene = if @day.turns.last() is some(turn) {
  scenes.scene(turn)
} else {
  scenes.opening(@sale)
}

pub var chosen: Thing? = none

pub fn choose(thing: Thing) {
  @chosen = thing
  Window.focus("card")
  Window.scroll_into_view("card")
}

pub fn put_down() {
  if @chosen is some(thing) { Window.focus("stall-{thing.name}") }
  @chosen = none
}

pub fn can(move: Move) -> Bool { @sale.refusal(move) is none }

pub fn play(move: Move) {
  @saved.change(record => record.add(move))
  Window.scroll_into_view("talk")
}

pub fn begin(number: u32) {
  @saved.set(Record { saturday: number })
  @chosen = none
  Window.scroll_to("top")
}

pub action start_over() {
  skip if running

  detail = "It will be one o'clock again, and Amos won't remember you."
  if await dialog.confirm(
    "Start the day over?",
    detail: detail,
    accept: "Start over",
    is_destructive: true,
  ) {
    begin(@saturday)
  }
}

pub action give_back(thing: Thing) {
  skip if running

  detail = "It will go to his room in place of yours, and you won't get your money back."
  if await dialog.confirm("Give {the(thing)} back?", detail: detail, accept: "Give it to him") {
    play(:give_back(thing))
  }
}

pub action say_goodbye() {
  skip if running

  detail = "You still have {dollars(@sale.purse())}, and this is the last chance to spend it."
  if await dialog.confirm(
    "Ready to go?",
    detail: detail,
    accept: "Go home",
    decline: "Look again",
  ) {
    play(:say_goodbye)
  }
}
