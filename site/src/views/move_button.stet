import ../game
import ../rules/moves { Move }

// A button that makes a move, and is disabled whenever the rules would refuse it.
pub view MoveButton(move: Move, children: view(), ...button) {
  <button type="button" disabled={not game.can(move)} on.click={game.play(move)} ...>
    children()
  </button>
}
