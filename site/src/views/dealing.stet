// The part of a thing's card where another buyer makes a deal.
import ../art/figures { Portrait }
import ../game
import ../rules/clock { sundown }
import ../rules/ledger { Deal }
import ../rules/money { dollars }
import ../rules/moves { minutes_to_deal, move_for }
import ../rules/things { Thing }
import ./move_button { MoveButton }

pub view Dealing(thing: Thing) {
  if game.sale.place(thing) is :lawn | :home(:amos) { return }

  if game.sale.ledger.deal_in(thing) is not none {
    <p class="done" id="no-deal">
      "It has had its one deal for the day, so it can't be in another."
    </p>
  } else if game.sale.minute == sundown {
    <p class="done" id="no-deal">"It's sundown, so there's no time for a deal."</p>
  } else if game.sale.deal_on_offer(thing) is some(deal) {
    <Terms deal={deal}/>
  } else {
    <p class="done" id="no-deal">
      "No other buyer has come for it, so there's nobody to sell it to."
    </p>
  }
}

view Terms(deal: Deal) {
  live is_player_selling = deal.seller == :you
  live other = if @is_player_selling { deal.buyer } else { deal.seller }
  live lacking = deal.coins - game.sale.ledger.purse(deal.buyer)

  <div class="dealing" role="group" aria-labelledby="deal-title">
    <Portrait person={@other}/>
    <div>
      <h3 id="deal-title">
        "Deal with {@other.title} " <small>"{minutes_to_deal} min, and only once"</small>
      </h3>
      <p id="terms">{terms(deal)}</p>
    </div>
    if @is_player_selling {
      <p class="note dear" id="warning">{warning(deal.thing)}</p>
    }
    <MoveButton move={move_for(deal)} id="deal" aria-describedby="terms warning">
      if @lacking > 0 {
        "{if @is_player_selling { "{@other.title} is" } else { "You're" }} {dollars(@lacking)} short"
      } else if @is_player_selling {
        "Sell to {@other.title} for {dollars(deal.coins)}"
      } else {
        "Buy from {@other.title} for {dollars(deal.coins)}"
      }
    </MoveButton>
  </div>
}

fn terms(deal: Deal) -> Text {
  amount = dollars(deal.coins)
  if deal.seller == :you {
    return "{deal.buyer.title} would pay you {amount}, which is Amos's price to a stranger."
  }

  asks = "{deal.seller.title} asks {amount}"
  if game.sale.story_moves(deal.seller, deal.thing) {
    "{asks}, which is half of what he paid, since you can pass on its story."
  } else if game.sale.told.has(deal.thing) {
    "{asks}, and its story won't move her."
  } else {
    "{asks}."
  }
}

fn warning(thing: Thing) -> Text {
  cost = "Amos will see, and it costs {-game.sale.trust_for_selling_to_other(thing)} trust."
  if not game.sale.has_word_on(thing) { return cost }
  "{cost} Its use moved him, so you'd be breaking your word, and he'll give you no present today."
}
