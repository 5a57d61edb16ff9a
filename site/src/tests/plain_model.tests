// Whole random days, checked against plain models of the rules in README.md. The models stay
// apart from the code that they check, so that one slip can't change both.
import ../rules/claims/vocabulary { stated_round_minute, stated_sundown }
import ../rules/day { Turn }
import ../rules/people { Person }
import ../rules/sale { Sale }
import ../rules/things { Thing }
import ./helpers/days { random_day }

fn plain_price(thing: Thing, minute: Int, trust: Int, asked: [Thing]) -> Int {
  stories = asked.count(other => other.memory == thing.memory)
    + asked.count(other => other.memory == thing.echo)

  // Each step back undoes one question, and he asks a quarter more for each than he would have
  // then.
  var most = 0
  for back in 0..=stories {
    (then, trusted) = (max(minute - 20 * back, 0), max(trust - back, 0))
    unstirred = thing.tag * 4 * (100 - then / 6) / 100 * (50 - trusted) / 50
    most = max(most, unstirred * (5 + stories - back) / 5 + back)
  }

  most
}

test "every price follows the hour, his trust and the questions that were asked" (seed: u32) {
  var asked = List<Thing>()
  for turn in random_day(seed).turns {
    if turn.move is :ask(thing) { asked.push(thing) }
    sale = turn.after
    for thing in Thing.all {
      expect sale.price(thing).total == plain_price(thing, sale.minute, sale.trust, asked)
    }

    for payment in sale.ledger.payments[turn.before.ledger.payments.size..] {
      if payment.payer != :you {
        expect payment.coins == plain_price(payment.thing, payment.minute, 0, asked)
      }
    }
  }
}

test "every bid but an insult gets an offer that's good until its deadline, and nothing else does" (
  seed: u32,
) {
  var offers = List<(Thing, Int, Int)>()
  for turn in random_day(seed).turns {
    sale = turn.after
    if turn.move is :bid(thing, bid) {
      before = turn.before
      meets_offer = offers.any(it => it.0 == thing and it.1 <= bid and before.minute <= it.2)
      if meets_offer or bid * 2 >= plain_price(thing, before.minute, before.trust, before.told) {
        offer = sale.offer(thing) else panic("no offer")
        expect offer.until == min(before.minute + 50, stated_sundown)
        offers.push((thing, offer.coins, offer.until))
      }
    }

    for thing in Thing.all {
      if sale.offer(thing) is some(offer) { expect offers.has((thing, offer.coins, offer.until)) }
    }

    if turn.move is :buy(bought) { offers.retain(offer => offer.0 != bought) }

    for (thing, coins, until) in offers {
      if sale.minute > until or sale.is_over { continue }
      expect sale.place(thing) == :lawn and sale.cost(thing) <= coins
      expect sale.refusal(:buy(thing)) is none or sale.purse() < coins
    }
  }
}

test "the day ends, and the other buyers paid for all that they took" (seed: u32) {
  sale = random_day(seed).sale
  expect sale.is_over
  for buyer in [Person.dealer, Person.nurse, Person.boy] {
    for thing in sale.things_in(:home(buyer)) {
      expect (sale.ledger.deal_in(thing)?.buyer else sale.ledger.payment_for(thing)?.payer) == buyer
    }
  }

  expect sale.things_in(:home(:you)).count(thing => sale.ledger.payment_for(thing) is none) <= 1
}

// The other buyers and the money, as README.md's rules give them. It takes only Amos's own offers
// and prices to the player from the code, which the tests above check.
type Model {
  purses: List<Int> = [120, 0, 320, 240, 56],
  tin: Int = 0,
  owners: Map<Thing, Person> = Map(),
  paid: Map<Thing, Int> = Map(),
  dealt: List<Thing> = [],
  asked: List<Thing> = [],
  held_until: Map<Thing, Int> = Map(),
  in_her_car: List<(Thing, Int)> = [],
  // Each buyer's next look at a thing, and whether their name is on it until then.
  looks: List<Look>,
}

data Look { buyer: Person, thing: Thing, minute: Int, is_named: Bool = false }

// 7:05 stands for the goodbye.
const goodbye_minute = stated_sundown + 5

fn Model.buy(edit self, buyer: Person, thing: Thing, coins: Int) {
  @purses[Int(buyer)] -= coins
  @tin += coins
  @owners[thing] = buyer
  @paid[thing] = coins
  @looks.retain(look => look.thing != thing)
}

// Takes each look that's due by `end`, with the earliest first.
fn Model.run_until(edit self, end: Int) {
  while @looks.filter(look => look.minute <= end).min_by(look => look.minute) is some(look) {
    (buyer, thing) = (look.buyer, look.thing)
    @looks.retain(other => other.thing != thing)
    coins = plain_price(thing, min(look.minute, stated_sundown), 0, @asked)
    stories = @asked.count(other => other.memory == thing.memory or other.memory == thing.echo)
    if @held_until.get(thing) is some(until) and look.minute <= until {
      @looks.push(Look { buyer, thing, minute: until + 5, is_named: true })
    } else if stories < thing.dear_at and coins <= @purses[Int(buyer)] {
      @buy(buyer, thing, coins)
    }
  }
}

fn Model.last_round(edit self) {
  left = Thing.all.filter(thing => {
    stories = @asked.count(other => other.memory == thing.memory or other.memory == thing.echo)
    is_held = @held_until.get(thing) is some(until) and until >= stated_round_minute
    not @owners.has(thing) and stories < thing.dear_at and not is_held
  })

  priced = left.map(thing => (thing, plain_price(thing, stated_round_minute, 0, @asked)))
  for taken, (thing, coins) in priced.sorted_by(it => (it.1, Int(it.0))) {
    if taken == 3 or coins > @purses[Int(Person.dealer)] { return }
    @buy(:dealer, thing, coins)
    @in_her_car.push((thing, coins))
  }
}

// The seller, the buyer and the price, if a deal can be made in this thing now.
fn Model.deal(self, sale: Sale, thing: Thing) -> (Person, Person, Int)? {
  owner = try @owners.get(thing)
  if owner == :amos or @dealt.has(thing) or sale.minute == stated_sundown { return none }

  halves = if @asked.has(thing) and owner != :dealer { 1 } else { 3 }
  (buyer, coins) = if owner == :you {
    visit = try sale.visits.first_where(it => it.thing == thing and it.arrives <= sale.minute)
    (visit.buyer, plain_price(thing, sale.minute, 0, @asked))
  } else {
    (Person.you, (try @paid.get(thing)) * halves / 2)
  }

  if coins <= @purses[Int(buyer)] { (owner, buyer, coins) } else { none }
}

fn Model.follow(edit self, turn: Turn) {
  match turn.move {
    :ask(thing) => @asked.push(thing)
    :buy(thing) => @buy(:you, thing, turn.before.cost(thing))
    :give_back(thing) => @owners[thing] = :amos
    :bid(thing, bid) if turn.before.reply(thing, bid) != :insulted => {
      until = min(turn.before.minute + 50, stated_sundown)
      @held_until[thing] = until
      for edit look in @looks {
        if look.thing == thing and look.is_named { look.minute = until + 5 }
      }
    }
    :sell_to_other(thing) | :buy_from_other(thing) => {
      (seller, buyer, coins) = @deal(turn.before, thing) else panic("no such deal")
      @purses[Int(buyer)] -= coins
      @purses[Int(seller)] += coins
      @owners[thing] = buyer
      @dealt.push(thing)
    }
    else => {}
  }

  if turn.before.minute < stated_round_minute <= turn.after.minute {
    @run_until(stated_round_minute)
    @last_round()
  }

  @run_until(if turn.move == :say_goodbye { goodbye_minute } else { turn.after.minute })
}

test "the names, the deals, her round, the purses and the owners all follow a plain model" (
  seed: u32,
) {
  day = random_day(seed)
  var model = Model {
    looks: day.sale.visits.map(it => Look { buyer: it.buyer, thing: it.thing, minute: it.decides }),
  }

  for turn in day.turns {
    model.follow(turn)
    sale = turn.after
    expect Person.all.map(person => sale.ledger.purse(person)) == model.purses
    expect sale.ledger.tin == model.tin and model.purses.sum() + model.tin == 184 * 4
    expect sale.round.map(payment => (payment.thing, Int(payment.coins))) == model.in_her_car
    for thing in Thing.all {
      if model.owners.get(thing) is some(owner) {
        expect sale.place(thing) == :home(owner)
      } else {
        expect sale.place(thing) == :lawn
          or (sale.is_over and sale.ledger.payment_for(thing) is none)
      }

      named = model.looks.first_where(look => look.thing == thing and look.is_named)
      expect sale.name_on(thing)
          .map(name => (name.buyer, name.decides.map(it => Int(it)) else goodbye_minute))
        == named.map(look => (look.buyer, look.minute))

      deal = model.deal(sale, thing)
      expect (sale.refusal(:sell_to_other(thing)) is none) == (deal is some((:you, _, _)))
      expect (sale.refusal(:buy_from_other(thing)) is none) == (deal is some((_, :you, _)))
    }
  }
}

test "random days often have names, both kinds of deal and a broken word" {
  days = List.filled_by(40, seed => random_day(u32(seed)))
  expect days.count(
    day => day.turns.any(turn => Thing.all.any(thing => turn.after.name_on(thing) is not none))
  ) >= 10
  expect days.count(
    day => day.sale.ledger.payments.any(it => it.payer != :you and it.minute == stated_sundown)
  ) >= 1
  expect days.count(day => day.sale.ledger.deals.any(deal => deal.seller == :you)) >= 10
  expect days.count(day => day.sale.ledger.deals.any(deal => deal.buyer == :you)) >= 10
  expect days.count(day => day.sale.broken_word() is not none) >= 3
}

test "random days have rounds of every size" {
  sizes = List.filled_by(100, seed => random_day(u32(seed)).sale.round.size)
  for size in 0..=3 { expect sizes.has(size) }
}
