// The title, and the three figures that the player is always watching.
import ../game
import ../rules/clock { sundown, time_of_day }
import ../rules/money { dollars }
import ../rules/moves { minutes_to_wait }
import ../rules/price { full_trust }
import ./diary { Diary }
import ./move_button { MoveButton }

pub view TopBar() {
  var is_reading = false

  <header>
    <h1>"Everything Goes by Sundown"</h1>
    <dl>
      <div><dt>"Time"</dt><dd id="time">"{time_of_day(game.sale.minute)} pm"</dd></div>
      <div><dt>"Your purse"</dt><dd id="purse">{dollars(game.sale.purse())}</dd></div>
      <div>
        <dt>"His trust"</dt>
        <dd id="trust">
          "{game.sale.trust} of {full_trust}"
          <span class="gauge">
            <span style.width="{game.sale.trust * 100 / full_trust}%"></span>
          </span>
        </dd>
      </div>
    </dl>
    <div class="buttons">
      <button class="ghost" on.click={@is_reading = true}>"Diary"</button>
      if game.can(:wait) {
        <MoveButton move={:wait}>
          "Wait {min(minutes_to_wait, sundown - game.sale.minute)} minutes"
        </MoveButton>
      } else if game.can(:say_goodbye) {
        <button class="primary" id="goodbye" on.click={game.say_goodbye()}>"Say goodbye"</button>
      }
    </div>
    if @is_reading { <Diary on.close={@is_reading = false}/> }
  </header>
}
