// What the apartment needs, filled in as things are bought.
import ../art/pictures { Thumbnail }
import ../game
import ../rules/things { Need }

table short_name(need: Need) -> Str {
  :sleep   => "Sleep"
  :seat    => "Sit"
  :surface => "Table"
  :light   => "Light"
  :kitchen => "Kitchen"
  :joy     => "Love"
}

pub view Needs() {
  <section class="panel needs" aria-labelledby="needs-title">
    <h2 id="needs-title">
      "Your apartment " <small>"has {game.sale.needs_met().size} of the 6 things it needs"</small>
    </h2>
    <ul>
      for need in Need.all {
        <Slot need={need}/>
      }
    </ul>
  </section>
}

view Slot(need: Need) {
  live owned = game.sale.things_in(:home(:you)).first_where(thing => thing.need == need)

  <li class.met={@owned is not none} class.wanted={game.chosen?.need == need}>
    <div class="slot" role="img" aria-label="{need.title}: {@owned?.noun else "nothing yet"}">
      if @owned is some(thing) { <Thumbnail thing={thing}/> }
    </div>
    <span aria-hidden="true">{short_name(need)}</span>
  </li>
}
