// One afternoon's sale. `play` is the only way to change it.
import ./clock { Minute, sundown }
import ./ledger { Ledger, Payment }
import ./lot { Lot, Place, Use }
import ./money { Coins }
import ./moves { Move, Refusal, minutes_for }
import ./price { Price, Trust, full_trust }
import ./things { Thing, thing_count }

const first_trust = 2
const trust_for_asking = 1

// With this much trust, he sells even what is too dear, if he likes what it will be used for.
pub const trust_to_let_go = 10

pub type Sale {
  pub readonly minute: Minute,
  pub readonly trust: Trust,
  pub readonly told: List<Thing>,  // These are the things whose stories he has told, in order.
  pub readonly ledger: Ledger,
  pub readonly is_over: Bool,
  lots: List<Lot>,  // There is one for each thing, in the order of Thing's cases.
} where lots.size == thing_count
  // Nothing is on the curb until the sale is over, and nothing is left on the lawn afterward.
  claim every thing: Thing {
    @lots[Int(thing)].place != if @is_over { Place.lawn } else { Place.curb }
  }
  // Whatever has been paid for has a home, and nothing is paid for twice.
  claim every payment in @ledger.payments { @lots[Int(payment.thing)].place is :home(_) }
  claim every later in 0..@ledger.payments.size {
    every earlier in 0..later {
      @ledger.payments[earlier].thing != @ledger.payments[later].thing
    }
  }

pub fn Sale.new() -> Sale {
  Sale {
    minute: 0,
    trust: first_trust,
    told: [],
    ledger: Ledger(),
    is_over: false,
    lots: List.filled(thing_count, Lot {}),
  }
}

pub fn Sale.lot(self, thing: Thing) -> Lot { @lots[Int(thing)] }

pub fn Sale.place(self, thing: Thing) -> Place { @lots[Int(thing)].place }

pub fn Sale.things_in(self, place: Place) -> List<Thing> {
  claim every thing: Thing { result.has(thing) == (@place(thing) == place) }

  Thing.all.filter(thing => @place(thing) == place)
}

pub fn Sale.purse(self) -> Coins { @ledger.purse(:you) }

pub fn Sale.price(self, thing: Thing) -> Price {
  price.price(thing.tag, @minute, @trust, thing.feeling(@told))
}

pub fn Sale.is_dear(self, thing: Thing) -> Bool { thing.feeling(@told) >= thing.dear_at }

// Whether he would sell this to the player.
pub fn Sale.will_part_with(self, thing: Thing) -> Bool {
  not @is_dear(thing) or (@lot(thing).use == :fond and @trust >= trust_to_let_go)
}

// What the player would pay for this right now.
pub fn Sale.cost(self, thing: Thing) -> Coins { @price(thing).total }

// Why this move can't be made, or none if it can.
pub fn Sale.refusal(self, move: Move) -> Refusal? {
  if @is_over { return :closed }
  if @minute == sundown and minutes_for(move) > 0 { return :too_late }

  match move {
    :ask(thing) | :tell(thing, _) if not @lot(thing).is_at_hand() => :gone
    :ask(thing) if @told.has(thing) => :already_done
    :tell(thing, _) if @lot(thing).use is not none => :already_done
    :buy(thing) if @place(thing) != :lawn => :gone
    :buy(thing) if not @will_part_with(thing) => :too_dear
    :buy(thing) if @cost(thing) > @purse() => :too_poor
    :say_goodbye if @minute < sundown => :too_early
    else => none
  }
}

pub fn Sale.play(edit self, move: Move) {
  claim fails == (old @refusal(move) is not none)
  claim if fails { identical(self, old self) }

  if @refusal(move) is some(refusal) { fail refusal }
  match move {
    :ask(thing) => @hear_story(thing)
    :tell(thing, use) => @name_use(thing, use)
    :buy(thing) => @sell(Payment { payer: :you, thing, coins: @cost(thing), minute: @minute })
    :wait => {}
    :say_goodbye => @clear_lawn()
  }

  @minute = clock.after(@minute, minutes_for(move))
}

fn Sale.change_trust(edit self, change: Int) { @trust = (@trust + change).clamp(0, full_trust) }

fn Sale.hear_story(edit self, thing: Thing) {
  @told.push(thing)
  @change_trust(trust_for_asking)
}

fn Sale.name_use(edit self, thing: Thing, use: Use) {
  @lots[Int(thing)].use = use
  @change_trust(use.trust)
}

fn Sale.sell(edit self, payment: Payment) {
  proved require @place(payment.thing) == :lawn and payment.coins <= @ledger.purse(payment.payer)

  @lots[Int(payment.thing)].place = :home(payment.payer)
  @ledger.pay(payment)
}

// He keeps what has become too dear, and the rest goes to the curb.
fn Sale.last_place(self, thing: Thing) -> Place {
  if @place(thing) != :lawn { return @place(thing) }
  if @is_dear(thing) { :home(:amos) } else { :curb }
}

fn Sale.clear_lawn(edit self) {
  @lots = Thing.all.map(thing => Lot { ..@lot(thing), place: @last_place(thing) })
  @is_over = true
}
