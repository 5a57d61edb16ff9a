// Where the keyboard and the window go after a press. Nothing here reads or changes the day.
import ./rules/moves { Move }
import ./rules/things { Thing }

// The two panels that the page scrolls to. Each one's name is its id.
pub table PanelName | top_edge: Literal {
  card              | "card-top"
  talk              | "talk-top"
}

// A panel can be taller than the window, and scrolling to it might then hide its start. So it has a
// mark on its top edge, which `show` scrolls to last.
pub view Panel(name: PanelName, children: view(), ...section) {
  <section class="panel" id={name.name} tabindex="-1" ...>
    <span class="top-edge" id={name.top_edge}></span>
    children()
  </section>
}

// Gives the focus to the element with this id, if there is one, and shows all of a panel or as much
// as fits from its top. The focus moves first, since that can scroll the page too.
fn show(panel: PanelName, focused: Str?) {
  if focused is some(id) { Window.focus(id) }
  Window.scroll_into_view(panel.name)
  Window.scroll_into_view(panel.top_edge)
}

pub fn go_to(panel: PanelName) { show(panel, panel.name) }

pub fn go_to_stall(thing: Thing) { Window.focus("stall-{thing.name}") }

pub fn go_to_new_day() {
  Window.scroll_to("top")
  Window.focus("lawn")
}

// Nearly every move removes the button that made it, so the focus has to go somewhere else.
pub fn show_answer(move: Move, was_dropped: Bool, can_say_goodbye: Bool) {
  focused: Str? = match move {
    _ if was_dropped => "talk"
    :wait => if can_say_goodbye { "goodbye" } else { none }
    :say_goodbye => none  // The ending takes the focus itself.
    else => if is_one_column() { "talk" } else { "card" }
  }

  // This comes first, since the browser would center whatever took the focus from out of sight.
  Window.scroll_into_view("talk")
  show(:talk, focused)
}

// style.css then puts the card below what Amos says, where a long answer pushes it out of sight.
fn is_one_column() -> Bool { Window.matches_media("(width < 960px)") }
