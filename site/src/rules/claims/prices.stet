// What Amos asks, what moves that up or down, and what the player pays.
import ../moves { Move }
import ../sale { Sale }
import ../things { Thing }
import ./stated_price { a_story_outweighs, never_rises_by_itself }
import ./vocabulary { his_price, owed, played }

pub proof fn the_price_is_as_stated(sale: Sale, thing: Thing) {
  claim sale.price(thing).total == his_price(sale, thing)
}

// Only a question stirs a memory, and it touches just the things that have a part in that memory.
pub proof fn only_questions_stir(sale: Sale, move: Move, thing: Thing) {
  spec is_stirred = sale.refusal(move) is none
    and move is :ask(asked)
    and (asked.memory == thing.memory or asked.memory == thing.echo)
  claim thing.feeling(played(sale, move).told)
    == thing.feeling(sale.told) + if is_stirred { 1 } else { 0 }
}

// A question leaves him asking more for all that it reminds him of, although it takes time and
// earns trust, which both bring a price down.
pub proof fn a_reminder_raises_the_price(sale: Sale, asked: Thing, thing: Thing) {
  require sale.refusal(:ask(asked)) is none
  require asked.memory == thing.memory or asked.memory == thing.echo

  spec next = played(sale, :ask(asked))
  claim next.price(thing).total > sale.price(thing).total

  a_story_outweighs(
    thing.tag,
    sale.minute,
    next.minute,
    sale.trust,
    next.trust,
    thing.feeling(sale.told),
  )
}

// Nothing else puts a price up, unless it costs the player some of his trust.
pub proof fn otherwise_prices_only_fall(sale: Sale, move: Move, thing: Thing) {
  require not (move is :ask(asked) and (asked.memory == thing.memory or asked.memory == thing.echo))

  spec next = played(sale, move)
  claim next.trust < sale.trust or next.price(thing).total <= sale.price(thing).total

  if next.trust >= sale.trust {
    never_rises_by_itself(
      thing.tag,
      sale.minute,
      next.minute,
      sale.trust,
      next.trust,
      thing.feeling(sale.told),
    )
  }
}

pub proof fn buying_is_as_stated(sale: Sale, thing: Thing) {
  require sale.refusal(:buy(thing)) is none

  spec next = played(sale, :buy(thing))
  claim next.place(thing) == :home(:you) and next.purse() == sale.purse() - owed(sale, thing)
  claim next.ledger.payment_for(thing) is some(payment)
    and payment.payer == :you
    and payment.coins == owed(sale, thing)
    and payment.minute == sale.minute
}
