// Where every thing went, and every coin.
import fields
import extra/data_table
import ../art/curb { Curb }
import ../game
import ../rules/clock { Minute, sundown, time_of_day }
import ../rules/ledger { brought_by }
import ../rules/lot { Place }
import ../rules/money { Coins, dollars }
import ../rules/people { Person }
import ../rules/route { Handover, route }
import ../rules/things { Thing }
import ../words/phrases { the_list }

// A thing's coming to one place. It has no price if it was a gift, and no time if it was left over.
data Stop { place: Place, minute: Minute? = none, coins: Coins? = none }

fn stop_for(handover: Handover) -> Stop {
  match handover {
    :sold_by_amos(payment) => Stop {
      place: :home(payment.payer),
      minute: payment.minute,
      coins: payment.coins,
    }
    :dealt(deal) => Stop { place: :home(deal.buyer), minute: deal.minute, coins: deal.coins }
    :given_back(minute) => Stop { place: :home(:amos), minute }
    :given_as_present => Stop { place: :home(:you), minute: sundown }
  }
}

fn stops(thing: Thing) -> List<Stop> {
  handovers = route(game.day, thing)
  if handovers.is_empty() {
    [Stop { place: game.sale.place(thing) }]
  } else {
    handovers.map(stop_for)
  }
}

// The table sorts by where a thing ended up, and by the time and the price of its last sale.
data Entry { id: Thing, thing: Text, home: Text, minute: Int?, coins: Int? }
Entry is fields.Fields

fn entry(thing: Thing) -> Entry {
  last_sale = stops(thing).last_where(stop => stop.coins is not none)
  Entry {
    id: thing,
    thing: "The {thing.noun}",
    home: name_of(game.sale.place(thing)),
    minute: last_sale?.minute,
    coins: last_sale?.coins,
  }
}

// Each column is named for the field of Entry that it sorts by.
table Column | heading: Str | is_numeric: Bool {
  thing      | "Thing"      | false
  home       | "Went to"    | false
  minute     | "When"       | true
  coins      | "Paid"       | true
}

fn owner_lines(all: [Stop]) -> List<Text> {
  List.filled_by(all.size, i => "{if i == 0 { "" } else { "→ " }}{name_of(all[i].place)}")
}

fn time_line(stop: Stop) -> Text { stop.minute.map(minute => time_of_day(minute)) else "—" }

fn price_line(stop: Stop) -> Text {
  if stop.coins is some(coins) { return dollars(coins) }
  if stop.minute is none { "—" } else { "A gift" }
}

table name_of(place: Place) -> Str {
  :home(person) => person.title
  :curb         => "The curb"
  :lawn         => "The lawn"
}

const buyers: List<Person> = [:you, :dealer, :nurse, :boy]

pub view Accounts() {
  live unwanted = game.sale.things_in(:curb)

  <section class="panel accounts" aria-labelledby="accounts-title">
    <Curb
      things={@unwanted}
      label="On the curb: {if @unwanted.is_empty() { "nothing" } else { the_list(@unwanted) }}"
    />
    <div class="books">
      <h2 id="accounts-title">"Where the rest went"</h2>
      <ul class="purses">
        for person in buyers {
          <Purse person={person}/>
        }
        <li class="tin"><b>"Amos's tin"</b><span>"holds {dollars(game.sale.ledger.tin)}"</span></li>
      </ul>
      <details>
        <summary>"All eighteen things, and what was paid"</summary>
        <Entries/>
      </details>
    </div>
  </section>
}

view Purse(person: Person) {
  live left = game.sale.ledger.purse(person)
  live account = game.sale.ledger.account(person)
  live bought = game.sale.things_in(:home(person))

  <li>
    <b>{person.title}</b>
    <span>"paid {dollars(@account.paid)}, took in {dollars(@account.took_in)}"</span>
    <span class="balance">
      "came with {dollars(brought_by(person))}, left with {dollars(@left)}"
    </span>
    if person != :you { <small>{what_became_of(person, @bought)}</small> }
  </li>
}

fn what_became_of(person: Person, things: [Thing]) -> Text {
  if things.is_empty() { return "Went home with nothing." }
  match person {
    :dealer => "Her shop window has {the_list(things)}, at triple the price."
    :nurse => "He comes home from night shifts to {the_list(things)}."
    else => "His tree house now has {the_list(things)}."
  }
}

view Entries() {
  live columns = Column.all.map(
    column => data_table.column(column.name, column.heading, numeric: column.is_numeric)
  )
  live table = data_table.table(Thing.all.map(entry), row => row.thing, @columns)

  <data_table.Table table={@table} label="Where everything went" cards={false}>
    view cell(row, field) {
      match Column.from_name(field) else panic("the table has only these columns") {
        :thing => <div class="name">{row.thing}</div>
        :home => <Lines lines={owner_lines(stops(row.id))}/>
        :minute => <Lines lines={stops(row.id).map(time_line)}/>
        :coins => <Lines lines={stops(row.id).map(price_line)}/>
      }
    }
  </data_table.Table>
}

view Lines(lines: List<Text>) {
  for i, line in lines key i {
    <div class="stop">{line}</div>
  }
}
