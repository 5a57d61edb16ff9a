// Everything about the thing that the player has picked, and what they can do about it.
import icons { Icon }
import ../art/pictures { Thumbnail }
import ../focus { Panel }
import ../game
import ../rules/clock { time_of_day }
import ../rules/lot { Use }
import ../rules/money { dollars }
import ../rules/moves { minutes_to_ask, minutes_to_tell }
import ../rules/route { route }
import ../rules/things { Thing }
import ../words/histories
import ../words/phrases { when }
import ../words/stories
import ../words/uses
import ./bargain { Bargain }
import ./dealing { Dealing }
import ./memories { Attachment }
import ./move_button { MoveButton }

pub view Card(thing: Thing) {
  <Panel
    name={:card}
    class="card-of-thing"
    aria-labelledby="card-title"
    on.keydown.escape={game.put_down()}
  >
    <header>
      <Thumbnail thing={thing}/>
      <hgroup>
        <h2 id="card-title">"The {thing.noun}"</h2>
        <p>{thing.need.title}</p>
      </hgroup>
      <button class="ghost icon" aria-label="Put it down" on.click={game.put_down()}>
        <Icon name={icons.x}/>
      </button>
    </header>
    <p class="look">{stories.look(thing)}</p>
    if game.sale.place(thing) == :lawn {
      <Attachment thing={thing}/>
      <Working thing={thing}/>
    } else {
      <p class="note" id="whereabouts">{histories.provenance(route(game.day, thing))}</p>
    }
    for visit in game.visitors.filter(visit => visit.thing == thing) key visit.arrives {
      <p class="note rival">
        "{visit.buyer.title} will try to buy it at {time_of_day(visit.decides)}."
      </p>
    }
    if game.sale.name_on(thing) is some(name) {
      <p class="note rival">"{name.buyer.title}'s name is on it, to decide {when(name)}."</p>
    }
    <Asking thing={thing}/>
    if game.sale.lot(thing).is_at_hand() {
      <Telling thing={thing}/>
    }
    if game.sale.place(thing) == :lawn {
      <Bargain thing={thing}/>
    } else if game.can(:give_back(thing)) {
      <button on.click={game.give_back(thing)}>"Give it back to him"</button>
    }
    <Dealing thing={thing}/>
  </Panel>
}

view Working(thing: Thing) {
  live price = game.sale.price(thing)

  <dl class="working">
    <div><dt>"Tag"</dt><dd>{dollars(@price.morning)}</dd></div>
    <div><dt>"Hour"</dt><dd>"−{dollars(@price.off_for_hour)}"</dd></div>
    <div><dt>"Trust"</dt><dd>"−{dollars(@price.off_for_trust)}"</dd></div>
    <div class.stirred={@price.on_for_memories > 0}>
      <dt>"Memories"</dt><dd>"+{dollars(@price.on_for_memories)}"</dd>
    </div>
    <div class="total"><dt>"He asks"</dt><dd>{dollars(@price.total)}</dd></div>
  </dl>
}

view Asking(thing: Thing) {
  if game.sale.told.has(thing) {
    <details>
      <summary>"What he told you"</summary>
      <p class="story">"“{stories.story(thing)}”"</p>
    </details>
  } else if game.sale.lot(thing).is_at_hand() {
    <MoveButton move={:ask(thing)} id="ask">
      "Ask about it" <small>"{minutes_to_ask} min"</small>
    </MoveButton>
  }
}

table how_he_took(use: Use, is_unsold: Bool) -> Str {
  :fond  | true  => "That moved him, so he'll bend further on the price."
  :fond  | false => "That moved him."
  :plain | _     => "He didn't mind either way."
  :sore  | true  => "That stung, so he won't bend on the price."
  :sore  | false => "That stung."
}

view Telling(thing: Thing) {
  if game.sale.lot(thing).use is some(use) {
    <p class="said">
      "You said: “{uses.wording(thing, use).said}.” "
      {how_he_took(use, game.sale.place(thing) == :lawn)}
    </p>
  } else {
    <div class="uses" role="group" aria-labelledby="uses-title">
      <h3 id="uses-title">
        "Say what it's for " <small>"{minutes_to_tell} min, and only once"</small>
      </h3>
      for use in uses.choices(thing, game.saturday) {
        <MoveButton move={:tell(thing, use)}>{uses.wording(thing, use).said}</MoveButton>
      }
    </div>
  }
}
