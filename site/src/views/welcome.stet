// This takes the card's place while nothing is picked.
import ../rules/ledger { brought_by }
import ../rules/money { dollars }

pub view Welcome() {
  <section class="panel welcome" aria-labelledby="welcome-title">
    <h2 id="welcome-title">"An empty room, and {dollars(brought_by(:you))} to fill it"</h2>
    <p>
      "Amos Tolliver has sixty years of furniture on his lawn. His wife, Ida, died in February, and he leaves tonight."
    </p>
    <p class="start">"Pick anything on the lawn."</p>
    <dl>
      <dt>"Wait, and prices fall"</dt>
      <dd>
        "But other buyers are circling. The clock moves only when you do. At 6:45, Mrs. Vance makes a last round, and fills her car with the three cheapest things left."
      </dd>
      <dt>"Ask, and he'll trust you"</dt>
      <dd>
        "Trust brings every price down. But a story stirs a memory, and all that shares it costs more. Fill a thing's hearts, and it's too dear to sell."
      </dd>
      <dt>"Say what it's for"</dt>
      <dd>"One answer will move him, and one will hurt. The clue is in his story."</dd>
      <dt>"Haggle, and he'll hold it"</dt>
      <dd>
        "His word is good until the time that he names, though another buyer may leave their name and wait it out. Bid under half his price, and he'll take offense and promise nothing."
      </dd>
      <dt>"Deal with the other buyers"</dt>
      <dd>
        "Buy what they've bought, or sell them what they came for, once for each thing. A story may soften them. But Amos sees you sell, and if its use moved him, you've broken your word."
      </dd>
    </dl>
    <p>
      "At seven he keeps what he can't part with, and the rest goes to the curb. You're furnishing his room too."
    </p>
  </section>
}
