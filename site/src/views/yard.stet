// The picture of the sale, in which each thing is a button.
import ../art/house { Backdrop }
import ../art/pictures { OnDisplay }
import ../game
import ../rules/clock { sundown }
import ../rules/money { dollars }
import ../rules/things { Thing }
import ./spots { layout, spot_of }

pub view Yard() {
  live gone = F64(game.sale.minute) / F64(sundown)

  // Squaring it keeps the sky blue for most of the afternoon.
  <section class="yard" aria-label="The sale" style.--dusk={@gone * @gone}>
    <Backdrop minute={game.sale.minute} mood={game.scene.mood}/>
    <div class="lawn">
      for thing in layout {
        <Stall thing={thing}/>
      }
    </div>
  </section>
}

view Stall(thing: Thing) {
  live spot = spot_of(thing)

  <button
    class="plain stall"
    id="stall-{thing.name}"
    style.left="{@spot.x}%"
    style.top="{@spot.y}%"
    aria-label="The {thing.noun}"
    aria-describedby="tag-{thing.name}"
    aria-pressed={game.chosen == thing}
    on.click={game.choose(thing)}
  >
    <OnDisplay thing={thing}/>
    <span class="tag" id="tag-{thing.name}">{dollars(game.sale.cost(thing))}</span>
  </button>
}
