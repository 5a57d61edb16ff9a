// The page's state: the day that's being played, and what the player is looking at.
// Each press changes that here, and leaves the keyboard and the scrolling to focus.stet.
import storage
import widgets/dialog
import ./focus
import ./rules/day { Record }
import ./rules/money { dollars }
import ./rules/moves { Move }
import ./rules/things { Thing }
import ./words/phrases { the }
import ./words/scenes

live saved = storage.slot("sundown", Record {}, from_text: Record.read)

// The text can also be unreadable while a day goes on in memory, as when there's no room to save.
pub live is_save_unreadable = @saved.is_unreadable and @saved.found is none

pub live saturday = @saved.value.saturday
pub live day = @saved.value.replay()
pub live sale = @day.sale

pub live visitors = @sale.visits.filter(visit => {
  visit.is_under_way(@sale.minute) and @sale.place(visit.thing) == :lawn
})

pub live scene = if @day.turns.last() is some(turn) {
  scenes.scene(turn)
} else {
  scenes.opening(@sale)
}

pub var chosen: Thing? = none

pub fn choose(thing: Thing) {
  @chosen = thing
  focus.go_to(:card)
}

pub fn put_down() {
  if @chosen is some(thing) { focus.go_to_stall(thing) }
  @chosen = none
}

pub fn can(move: Move) -> Bool { @sale.refusal(move) is none }

// This is the day that a press found in place of the one that it was meant for.
var unexpected: Record? = none

pub live was_press_dropped = @unexpected == @saved.value

// Another tab may have moved on while this one was frozen, or had a dialog open. What the player
// chose goes only for the day that they had seen, so in that case this saves nothing.
pub fn save(seen: Record, next: Record) {
  @unexpected = @saved.change(record => {
    if record != seen { return some(copy record) }
    record = next
    none
  })
}

pub fn play(move: Move) { play_on(@saved.value, move) }

fn play_on(seen: Record, move: Move) {
  var next = copy seen
  next.add(move)
  save(seen, next)
  focus.show_answer(move, @was_press_dropped, can(:say_goodbye))
}

pub fn begin(number: u32) { begin_after(@saved.value, number) }

fn begin_after(seen: Record, number: u32) {
  save(seen, Record { saturday: number })
  @chosen = none
  if @was_press_dropped { focus.go_to(:talk) } else { focus.go_to_new_day() }
}

// Asks for a yes, and returns the day that the player saw as they were asked. A no returns none.
fn ask_for_a_yes(
  question: Str,
  detail: Str,
  accept: Str,
  decline: Str? = none,
  is_destructive: Bool = false,
) -> Record? {
  seen = @saved.value
  is_yes = await dialog.confirm(
    question,
    detail: detail,
    accept: accept,
    decline: decline,
    is_destructive: is_destructive,
  )
  if is_yes { return seen }

  // A dialog gives the focus back to its button, but another tab's move may have removed that.
  if @saved.value != seen { focus.go_to(:talk) }
  none
}

pub action start_over() {
  skip if running

  detail = "It will be one o'clock again, and Amos won't remember you."
  seen = await ask_for_a_yes("Start the day over?", detail, "Start over", is_destructive: true)
    else return
  begin_after(seen, seen.saturday)
}

pub action give_back(thing: Thing) {
  skip if running

  detail = "It will go to his room in place of yours, and you won't get your money back."
  seen = await ask_for_a_yes("Give {the(thing)} back?", detail, "Give it to him") else return
  play_on(seen, :give_back(thing))
}

pub action say_goodbye() {
  skip if running

  detail = "You still have {dollars(@sale.purse())}, and this is the last chance to spend it."
  seen = await ask_for_a_yes("Ready to go?", detail, "Go home", decline: "Look again") else return
  play_on(seen, :say_goodbye)
}
