// Everything that has been said so far, with the latest first.
import widgets/dialog
import ../game
import ../rules/clock { time_of_day }
import ../words/scenes
import ./talk { Exchange }

pub view Diary(on.close) {
  <dialog.Dialog aria-labelledby="diary-title" class="diary light" on.close={on.close()}>
    <header>
      <h2 id="diary-title">"The day so far"</h2>
      <button type="button" on.click={on.close()}>"Close"</button>
    </header>
    if game.day.turns.is_empty() {
      <p>"Nothing has happened yet. Pick something on the lawn."</p>
    }
    <ol>
      for i, turn in game.day.turns.reversed() key i {
        <li><b>{time_of_day(turn.before.minute)}</b><Exchange scene={scenes.scene(turn)}/></li>
      }
    </ol>
  </dialog.Dialog>
}
