// Where every thing went, and every coin.
import fields
import extra/data_table
import ../art/curb { Curb }
import ../game
import ../rules/clock { Minute, sundown, time_of_day }
import ../rules/ledger { brought_by }
import ../rules/lot { Place }
import ../rules/money { Coins, dollars }
import ../rules/people { Person }
import ../rules/things { Thing }
import ../words/phrases { the_list }

// A thing's coming to one place. It has no price if it was a gift, and no time if it was left over.
data Stop { place: Place, minute: Minute? = none, coins: Coins? = none }

fn stops(thing: Thing) -> List<Stop> {
  var route = List<Stop>()
  if game.sale.ledger.payment_for(thing) is some(payment) {
    route.push(Stop { place: :home(payment.payer), minute: payment.minute, coins: payment.coins })
  }

  if game.sale.ledger.deal_in(thing) is some(deal) {
    route.push(Stop { place: :home(deal.buyer), minute: deal.minute, coins: deal.coins })
  }

  if game.day.turns.first_where(turn => turn.move == :give_back(thing)) is some(turn) {
    route.push(Stop { place: :home(:amos), minute: turn.before.minute })
  }

  if game.sale.present_given() == thing { route.push(Stop { place: :home(:you), minute: sundown }) }
  if route.is_empty() { [Stop { place: game.sale.place(thing) }] } else { route }
}

// The table sorts by where a thing ended up, and by the time and the price of its last sale.
data Entry { id: Thing, thing: Text, home: Text, minute: Int?, coins: Int? }
Entry is fields.Fields

fn entry(thing: Thing) -> Entry {
  last_sale = stops(thing).last_where(stop => stop.coins is not none)
  Entry {
    id: thing,
    thing: "The {thing.noun}",
    home: name_of(game.sale.place(thing)),
    minute: last_sale?.minute,
    coins: last_sale?.coins,
  }
}

fn line(stop: Stop, field: Str, is_first: Bool) -> Text {
  match field {
    "home" => if is_first { name_of(stop.place) } else { "→ {name_of(stop.place)}" }
    "minute" => stop.minute.map(minute => time_of_day(minute)) else "—"
    _ if stop.coins is some(coins) => dollars(coins)
    else => if stop.minute is none { "—" } else { "A gift" }
  }
}

table name_of(place: Place) -> Str {
  :home(person) => person.title
  :curb         => "The curb"
  :lawn         => "The lawn"
}

const buyers: List<Person> = [:you, :dealer, :nurse, :boy]

pub view Accounts() {
  live unwanted = game.sale.things_in(:curb)

  <section class="panel accounts" aria-labelledby="accounts-title">
    <Curb
      things={@unwanted}
      label="On the curb: {if @unwanted.is_empty() { "nothing" } else { the_list(@unwanted) }}"
    />
    <div class="books">
      <h2 id="accounts-title">"Where the rest went"</h2>
      <ul class="purses">
        for person in buyers {
          <Purse person={person}/>
        }
        <li class="tin"><b>"Amos's tin"</b><span>"holds {dollars(game.sale.ledger.tin)}"</span></li>
      </ul>
      <details>
        <summary>"All eighteen things, and what was paid"</summary>
        <Entries/>
      </details>
    </div>
  </section>
}

view Purse(person: Person) {
  live left = game.sale.ledger.purse(person)
  live account = game.sale.ledger.account(person)
  live bought = game.sale.things_in(:home(person))

  <li>
    <b>{person.title}</b>
    <span>"paid {dollars(@account.paid)}, took in {dollars(@account.took_in)}"</span>
    <span class="balance">
      "came with {dollars(brought_by(person))}, left with {dollars(@left)}"
    </span>
    if person != :you { <small>{what_became_of(person, @bought)}</small> }
  </li>
}

fn what_became_of(person: Person, things: [Thing]) -> Text {
  if things.is_empty() { return "Went home with nothing." }
  match person {
    :dealer => "Her shop window has {the_list(things)}, at triple the price."
    :nurse => "He comes home from night shifts to {the_list(things)}."
    else => "His tree house now has {the_list(things)}."
  }
}

view Entries() {
  live columns = [
    data_table.column("thing", "Thing"),
    data_table.column("home", "Went to"),
    data_table.column("minute", "When", numeric: true),
    data_table.column("coins", "Paid", numeric: true),
  ]
  live table = data_table.table(Thing.all.map(entry), row => row.thing, @columns)

  <data_table.Table table={@table} label="Where everything went" cards={false}>
    view cell(row, field) {
      if field == "thing" {
        <div class="name">{row.thing}</div>
      } else {
        for i, stop in stops(row.id) key i {
          <div class="stop">{line(stop, field, i == 0)}</div>
        }
      }
    }
  </data_table.Table>
}
