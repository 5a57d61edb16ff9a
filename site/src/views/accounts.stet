// Where every thing went, and every coin.
import fields
import extra/data_table
import ../art/curb { Curb }
import ../game
import ../rules/clock { time_of_day }
import ../rules/ledger { brought_by }
import ../rules/lot { Place }
import ../rules/money { dollars }
import ../rules/people { Person }
import ../rules/things { Thing }
import ../words/phrases { the_list }

// The time and the price are kept as numbers, so that the table sorts them properly.
data Entry { thing: Text, home: Text, minute: Int?, coins: Int? }
Entry is fields.Fields

fn entry(thing: Thing) -> Entry {
  payment = game.sale.ledger.payment_for(thing)
  Entry {
    thing: "The {thing.noun}",
    home: name_of(game.sale.place(thing)),
    minute: payment?.minute,
    coins: payment?.coins,
  }
}

table name_of(place: Place) -> Str {
  :home(person) => person.title
  :curb         => "The curb"
  :lawn         => "The lawn"
}

const buyers: List<Person> = [:you, :dealer, :nurse, :boy]

pub view Accounts() {
  live unwanted = game.sale.things_in(:curb)

  <section class="panel accounts" aria-labelledby="accounts-title">
    <Curb
      things={@unwanted}
      label="On the curb: {if @unwanted.is_empty() { "nothing" } else { the_list(@unwanted) }}"
    />
    <div class="books">
      <h2 id="accounts-title">"Where the rest went"</h2>
      <ul class="purses">
        for person in buyers {
          <Purse person={person}/>
        }
        <li class="tin"><b>"Amos's tin"</b><span>"holds {dollars(game.sale.ledger.tin)}"</span></li>
      </ul>
      <details>
        <summary>"All eighteen things, and what was paid"</summary>
        <Entries/>
      </details>
    </div>
  </section>
}

view Purse(person: Person) {
  live left = game.sale.ledger.purse(person)
  live account = game.sale.ledger.account(person)
  live bought = game.sale.things_in(:home(person))

  <li>
    <b>{person.title}</b>
    <span>"paid {dollars(@account.paid)}, took in {dollars(@account.took_in)}"</span>
    <span class="balance">
      "came with {dollars(brought_by(person))}, left with {dollars(@left)}"
    </span>
    if person != :you { <small>{what_became_of(person, @bought)}</small> }
  </li>
}

fn what_became_of(person: Person, things: [Thing]) -> Text {
  if things.is_empty() { return "Went home with nothing." }
  match person {
    :dealer => "Her shop window has {the_list(things)}, at triple the price."
    :nurse => "He comes home from night shifts to {the_list(things)}."
    else => "His tree house now has {the_list(things)}."
  }
}

view Entries() {
  live columns = [
    data_table.column("thing", "Thing"),
    data_table.column("home", "Went to"),
    data_table.column("minute", "Sold at", numeric: true),
    data_table.column("coins", "Paid", numeric: true),
  ]
  live table = data_table.table(Thing.all.map(entry), row => row.thing, @columns)

  <data_table.Table table={@table} label="Where everything went" cards={false}>
    view cell(row, field) {
      match field {
        "minute" => {
          if row.minute is some(minute) { "{time_of_day(minute)}" } else { "—" }
        }
        "coins" => {
          if row.coins is some(coins) { "{dollars(coins)}" } else { "—" }
        }
        else => "{@table.cell_text(row, field)}"
      }
    }
  </data_table.Table>
}
