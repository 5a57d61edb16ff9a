// What was last said.
import ../art/figures { Portrait }
import ../game
import ../words/scenes { Scene }

pub view Talk() {
  <section class="panel talk" id="talk" aria-label="What Amos says">
    <Portrait person={:amos} mood={game.scene.mood}/>
    <div aria-live="polite">
      if game.was_press_dropped {
        <p class="note" id="dropped">
          "The day had moved on in another tab, so that wasn't done. This is how it stands now."
        </p>
      }
      <Exchange scene={game.scene} key={game.day.turns.size}/>
    </div>
  </section>
}

pub view Exchange(scene: Scene) {
  <div class="exchange">
    <p class="deed">{scene.deed}</p>
    <p class="speech">"“{scene.speech}”"</p>
    if not scene.news.is_empty() {
      <ul class="news">
        for i, item in scene.news key i {
          <li>{item}</li>
        }
      </ul>
    }
  </div>
}
