// The picture of the sale, in which each thing is a button.
import ../art/figures { Figure }
import ../art/house { Backdrop }
import ../art/pictures { OnDisplay }
import ../game
import ../rules/clock { sundown, time_of_day }
import ../rules/things { Thing }
import ../rules/visits { Visit, round_minute, round_warning_minute }
import ../words/news { round_warning }
import ./labels
import ./memories { Threads }
import ./spots { layout, spot_of }

pub view Yard() {
  live gone = F64(game.sale.minute) / F64(sundown)

  // Squaring it keeps the sky blue for most of the afternoon.
  <section class="yard" id="lawn" tabindex="-1" aria-label="The sale" style.--dusk={@gone * @gone}>
    <Backdrop minute={game.sale.minute} mood={game.scene.mood}/>
    <div class="lawn">
      if game.chosen is some(thing) { <Threads from={thing}/> }
      for thing in layout {
        <Stall thing={thing}/>
      }
      for visit in game.visitors key visit.arrives {
        <Visitor visit={visit}/>
      }
    </div>
    if round_warning_minute <= game.sale.minute < round_minute {
      <p class="notice" id="notice" role="note">{round_warning}</p>
    }
  </section>
}

view Stall(thing: Thing) {
  live spot = spot_of(thing)
  live label = labels.label(game.sale, thing)
  live slip = labels.slip(game.sale, thing)

  <button
    class="plain stall is-{@label.kind.name}"
    id="stall-{thing.name}"
    style.left="{@spot.x}%"
    style.top="{@spot.y}%"
    aria-label="The {thing.noun}"
    aria-describedby="tag-{thing.name} slip-{thing.name}"
    aria-pressed={game.chosen == thing}
    on.click={game.choose(thing)}
  >
    <OnDisplay thing={thing}/>
    <span class="labels">
      <span class="tag" id="tag-{thing.name}">
        {@label.text}
        if @label.small_print() is some(words) { <small>" {words}"</small> }
      </span>
      if @slip is some(slip) {
        <span class="slip" class.deal={slip.is_deal} id="slip-{thing.name}">
          "{slip.title} " <b>{slip.detail}</b>
        </span>
      }
    </span>
  </button>
}

// Another buyer stands to the right of what they want, so two of them never share a spot.
view Visitor(visit: Visit) {
  live spot = spot_of(visit.thing)
  live deadline = time_of_day(visit.decides)

  <div
    class="visitor"
    style.left="{@spot.x + 7}%"
    style.top="{@spot.y}%"
    role="img"
    aria-label="{visit.buyer.title} will decide on the {visit.thing.noun} at {@deadline}"
  >
    <span class="buyer-time">"‹ {@deadline}"</span>
    <svg viewBox="-28 -116 56 120"><Figure person={visit.buyer}/></svg>
  </div>
}
