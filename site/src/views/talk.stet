// What was last said.
import ../art/figures { Portrait }
import ../focus { Panel }
import ../game
import ../words/scenes { Scene }

pub view Talk() {
  <Panel
    name={:talk}
    class="talk"
    aria-label="What {game.scene.speaker.title} says"
    on.keydown.escape={game.put_down()}
  >
    <Portrait person={game.scene.speaker} mood={game.scene.mood}/>
    <div aria-live="polite">
      if game.was_press_dropped {
        <p class="note" id="dropped">
          "The day had moved on in another tab, so that wasn't done. This is how it stands now."
        </p>
      }
      if game.is_save_unreadable {
        <p class="note" id="lost">"Your saved day couldn't be read, so this is a fresh day."</p>
      } else if game.day.left_out > 0 {
        <p class="note" id="lost">{left_out(game.day.left_out)}</p>
      }
      <Exchange scene={game.scene} key={game.day.turns.size}/>
    </div>
  </Panel>
}

table left_out(moves: Size) -> Text {
  1    => "1 move of your saved day was left out, because the rules don't allow it."
  else => "{moves} moves of your saved day were left out, because the rules don't allow them."
}

pub view Exchange(scene: Scene) {
  <div class="exchange">
    <p class="deed">{scene.deed}</p>
    <p class="speech">
      if scene.speaker != :amos { <b>"{scene.speaker.title}: "</b> }
      "“{scene.speech}”"
    </p>
    if scene.reaction is some(reaction) {
      <div class="reaction">
        <Portrait person={:amos} mood={scene.mood}/>
        <p class="speech"><b>"Amos: "</b>"“{reaction}”"</p>
      </div>
    }
    if not scene.news.is_empty() {
      <ul class="news">
        for i, item in scene.news key i {
          <li>{item}</li>
        }
      </ul>
    }
  </div>
}
