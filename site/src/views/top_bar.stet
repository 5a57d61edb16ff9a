// The title, and the three figures that the player is always watching.
import ../game
import ../rules/clock { time_of_day }
import ../rules/money { dollars }
import ../rules/price { full_trust }

pub view TopBar() {
  <header>
    <h1>"Everything Goes by Sundown"</h1>
    <dl>
      <div><dt>"Time"</dt><dd id="time">"{time_of_day(game.sale.minute)} pm"</dd></div>
      <div><dt>"Your purse"</dt><dd id="purse">{dollars(game.sale.purse())}</dd></div>
      <div>
        <dt>"His trust"</dt>
        <dd id="trust">
          "{game.sale.trust} of {full_trust}"
          <span class="gauge">
            <span style.width="{game.sale.trust * 100 / full_trust}%"></span>
          </span>
        </dd>
      </div>
    </dl>
    <button disabled={not game.can(:wait)} on.click={game.play(:wait)}>"Wait 20 minutes"</button>
  </header>
}
