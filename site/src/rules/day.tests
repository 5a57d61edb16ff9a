// These play whole days at random, and check them against the brief without using the rules' code.
import ../helpers { random_day }
import ../words/histories
import ../words/scenes
import ./people { Person }
import ./things { Thing }

fn plain_price(thing: Thing, minute: Int, trust: Int, asked: [Thing]) -> Int {
  stories = asked.count(other => other.memory == thing.memory)
    + asked.count(other => other.memory == thing.echo)

  // Each step back undoes one question, and he asks a quarter more for each than he would have
  // then.
  var most = 0
  for back in 0..=stories {
    (then, trusted) = (max(minute - 20 * back, 0), max(trust - back, 0))
    unstirred = thing.tag * 4 * (100 - then / 6) / 100 * (50 - trusted) / 50
    most = max(most, unstirred * (5 + stories - back) / 5 + back)
  }

  most
}

test "every price follows the hour, his trust and the questions that were asked" (seed: u32) {
  var asked = List<Thing>()
  for turn in random_day(seed).turns {
    if turn.move is :ask(thing) { asked.push(thing) }
    sale = turn.after
    for thing in Thing.all {
      expect sale.price(thing).total == plain_price(thing, sale.minute, sale.trust, asked)
    }

    for payment in sale.ledger.payments[turn.before.ledger.payments.size..] {
      if payment.payer != :you {
        expect payment.coins == plain_price(payment.thing, payment.minute, 0, asked)
      }
    }
  }
}

test "every bid but an insult gets an offer that's good until its deadline, and nothing else does" (
  seed: u32,
) {
  var offers = List<(Thing, Int, Int)>()
  for turn in random_day(seed).turns {
    sale = turn.after
    if turn.move is :bid(thing, bid) {
      before = turn.before
      meets_offer = offers.any(it => it.0 == thing and it.1 <= bid and before.minute <= it.2)
      if meets_offer or bid * 2 >= plain_price(thing, before.minute, before.trust, before.told) {
        offer = sale.offer(thing) else panic("no offer")
        expect offer.until == min(before.minute + 50, 360)
        offers.push((thing, offer.coins, offer.until))
      }
    }

    for thing in Thing.all {
      if sale.offer(thing) is some(offer) { expect offers.has((thing, offer.coins, offer.until)) }
    }

    if turn.move is :buy(bought) { offers.retain(offer => offer.0 != bought) }

    for (thing, coins, until) in offers {
      if sale.minute > until or sale.is_over { continue }
      expect sale.place(thing) == :lawn and sale.cost(thing) <= coins
      expect sale.refusal(:buy(thing)) is none or sale.purse() < coins
    }
  }
}

test "the day ends, and the other buyers paid for all that they took" (seed: u32) {
  sale = random_day(seed).sale
  expect sale.is_over
  for buyer in [Person.dealer, Person.nurse, Person.boy] {
    for thing in sale.things_in(:home(buyer)) {
      expect (sale.ledger.deal_in(thing)?.buyer else sale.ledger.payment_for(thing)?.payer) == buyer
    }
  }

  expect sale.things_in(:home(:you)).count(thing => sale.ledger.payment_for(thing) is none) <= 1
}

test "there are words for every turn, and for everything in both rooms" (seed: u32) {
  day = random_day(seed)
  for turn in day.turns { expect not scenes.scene(turn).speech.is_blank() }
  for history in histories.in_your_room(day.sale) + histories.in_his_room(day.sale) {
    expect not history.arrival.ends_with("the ")
  }
}

test "a move that's added to a record leaves the same day before it, with nothing left out" (
  saturday: u32,
  moves: List<Move>,
) {
  var record = Record { saturday, moves }
  day = record.replay()
  if day.sale.is_over { return }

  record.add(if day.sale.minute < 360 { :wait } else { :say_goodbye })
  next = record.replay()
  expect next.left_out == 0 and next.turns[..next.turns.size - 1] == day.turns
}

test "a save that has lost any one character, or its end, has all its moves or can't be read" {
  seed = u32(each(1, 2))
  moves = random_day(seed).turns.map(turn => turn.move)
  whole = json.encode(Record { saturday: seed, moves })
  expect Record.read(whole) == Record { saturday: seed, moves }
  for at in 0..whole.size {
    expect Record.read(whole[..at]) is none
    if Record.read(whole[..at] + whole[at + 1..]) is some(read) {
      expect read.moves.size == moves.size
    }
  }
}
