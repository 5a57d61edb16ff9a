// The part of a thing's card where money is talked about.
import ../game
import ../rules/clock { time_of_day }
import ../rules/haggling { Bid, bids_per_thing }
import ../rules/money { Coins, dollars }
import ../rules/moves { minutes_to_bid }
import ../rules/sale { trust_to_let_go }
import ../rules/things { Thing }
import ./move_button { MoveButton }

pub view Bargain(thing: Thing) {
  // There's no sense in bidding what it already costs.
  live most = min(game.sale.purse(), game.sale.cost(thing) - 1)

  if @most >= 1 and game.can(:bid(thing, 1)) {
    // The key starts the slider over after each move, since the price will have changed.
    <Haggling thing={thing} most={@most} key={game.day.turns.size}/>
  } else if game.sale.refusal(:bid(thing, 1)) == :already_done {
    <p class="done">"You've had both your bids on this."</p>
  }
  if game.sale.offer(thing) is some(offer) {
    <p class="note held" id="offer">
      "He'll hold it for you at {dollars(offer.coins)} until {time_of_day(offer.until)}, whatever happens."
    </p>
  } else if game.sale.is_dear(thing) {
    <p class="note dear" id="dear">{why_dear(thing)}</p>
  }
  <Buying thing={thing}/>
}

fn why_dear(thing: Thing) -> Text {
  if game.sale.will_part_with(thing) { return "It's too dear to sell to anyone but you." }
  match game.sale.lot(thing).use {
    none => "It's too dear to part with, unless its use moves him and his trust is {trust_to_let_go} or more."
    some(:fond) => "It's too dear to part with, until his trust is {trust_to_let_go} or more."
    some(_) => "It's too dear to part with, for the use that you named."
  }
}

view Haggling(thing: Thing, most: Coins) {
  var coins: Int = min(most, game.sale.cost(thing) * 3 / 4)
  live bid = Bid.of(@coins) else 1
  live bids_left = bids_per_thing - game.sale.lot(thing).bids

  <div class="haggling">
    <h3>
      "Haggle " <small>"{minutes_to_bid} min, {@bids_left.with_noun("bid", "bids")} left"</small>
    </h3>
    <input
      type="range"
      aria-label="Your bid"
      aria-valuetext={dollars(@bid)}
      min="1"
      max={most}
      value={edit @coins}
    />
    <MoveButton move={:bid(thing, @bid)} id="bid">"Bid {dollars(@bid)}"</MoveButton>
    if game.sale.reply(thing, @bid) == :insulted {
      <p class="caution">
        "That's under half his price. It will offend him, and won't get a hold."
      </p>
    }
  </div>
}

view Buying(thing: Thing) {
  live cost = game.sale.cost(thing)

  <MoveButton move={:buy(thing)} id="buy" class="primary">
    match game.sale.refusal(:buy(thing)) {
      some(:too_dear) => "He won't sell it"
      some(:too_poor) => "You're {dollars(@cost - game.sale.purse())} short"
      else => "Buy for {dollars(@cost)}"
    }
  </MoveButton>
}
