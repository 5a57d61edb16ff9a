// The page's state: the day that's being played, and what the player is looking at.
import storage
import widgets/dialog
import ./rules/day { Record }
import ./rules/money { dollars }
import ./rules/moves { Move }
import ./rules/things { Thing }
import ./words/phrases { the }
import ./words/scenes

live saved = storage.slot("sundown", Record {}, from_text: Record.read)

// The text can also be unreadable while a day goes on in memory, as when there's no room to save.
pub live is_save_unreadable = @saved.is_unreadable and @saved.found is none

pub live saturday = @saved.value.saturday
pub live day = @saved.value.replay()
pub live sale = @day.sale

pub live visitors = @sale.visits.filter(visit => {
  visit.is_under_way(@sale.minute) and @sale.place(visit.thing) == :lawn
})

pub live scene = if @day.turns.last() is some(turn) {
  scenes.scene(turn)
} else {
  scenes.opening(@sale)
}

pub var chosen: Thing? = none

pub fn choose(thing: Thing) {
  @chosen = thing
  Window.focus("card")
  show("card")
}

// Shows all of a panel, or as much as fits from its top. Moving the focus can scroll the page too,
// so this has to come after that.
fn show(panel: Str) {
  Window.scroll_into_view(panel)
  Window.scroll_into_view("{panel}-top")
}

pub fn put_down() {
  if @chosen is some(thing) { Window.focus("stall-{thing.name}") }
  @chosen = none
}

pub fn can(move: Move) -> Bool { @sale.refusal(move) is none }

// This is the day that a press found in place of the one that it was meant for.
var unexpected: Record? = none

pub live was_press_dropped = @unexpected == @saved.value

// Another tab may have moved on while this one was frozen, or had a dialog open. What the player
// chose goes only for the day that they had seen, so in that case this saves nothing.
pub fn save(seen: Record, next: Record) {
  @unexpected = @saved.change(record => {
    if record != seen { return some(copy record) }
    record = next
    none
  })
}

pub fn play(move: Move) { play_on(@saved.value, move) }

// Nearly every move removes the button that made it, so the focus has to go somewhere else.
fn play_on(seen: Record, move: Move) {
  var next = copy seen
  next.add(move)
  save(seen, next)

  // This comes first, since the browser would center whatever took the focus from out of sight.
  Window.scroll_into_view("talk")
  match move {
    _ if @was_press_dropped => Window.focus("talk")
    :wait => if can(:say_goodbye) { Window.focus("goodbye") }
    :say_goodbye => {}  // The ending takes the focus itself.
    else => Window.focus(if is_one_column() { "talk" } else { "card" })
  }

  show("talk")
}

// style.css then puts the card below what Amos says, where a long answer pushes it out of sight.
fn is_one_column() -> Bool { Window.matches_media("(width < 960px)") }

pub fn begin(number: u32) { begin_after(@saved.value, number) }

fn begin_after(seen: Record, number: u32) {
  save(seen, Record { saturday: number })
  @chosen = none
  if @was_press_dropped {
    Window.focus("talk")
    show("talk")
  } else {
    Window.scroll_to("top")
    Window.focus("lawn")
  }
}

// A dialog gives the focus back to its button, but another tab's move may have removed that.
fn decline(seen: Record) {
  if @saved.value == seen { return }
  Window.focus("talk")
  show("talk")
}

pub action start_over() {
  skip if running

  seen = @saved.value
  detail = "It will be one o'clock again, and Amos won't remember you."
  if await dialog.confirm(
    "Start the day over?",
    detail: detail,
    accept: "Start over",
    is_destructive: true,
  ) {
    begin_after(seen, seen.saturday)
  } else {
    decline(seen)
  }
}

pub action give_back(thing: Thing) {
  skip if running

  seen = @saved.value
  detail = "It will go to his room in place of yours, and you won't get your money back."
  if await dialog.confirm("Give {the(thing)} back?", detail: detail, accept: "Give it to him") {
    play_on(seen, :give_back(thing))
  } else {
    decline(seen)
  }
}

pub action say_goodbye() {
  skip if running

  seen = @saved.value
  detail = "You still have {dollars(@sale.purse())}, and this is the last chance to spend it."
  if await dialog.confirm(
    "Ready to go?",
    detail: detail,
    accept: "Go home",
    decline: "Look again",
  ) {
    play_on(seen, :say_goodbye)
  } else {
    decline(seen)
  }
}
