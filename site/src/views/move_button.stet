import ../game
import ../rules/moves { Move }

// A button that makes a move, and is disabled whenever the rules would refuse it. A move can't be
// taken back, so the second click of a double click is ignored, whichever button is under it by
// then.
pub view MoveButton(move: Move, children: view(), ...button) {
  <button
    type="button"
    disabled={not game.can(move)}
    on.click={if event.click_count < 2 { game.play(move) }}
    ...
  >
    children()
  </button>
}
