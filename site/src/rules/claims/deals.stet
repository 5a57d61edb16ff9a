// Deals with the other buyers, on any plan of visits.
import ../ledger { Payment }
import ../moves { Move }
import ../people { Person }
import ../sale { Sale }
import ../things { Thing }
import ./vocabulary { played, stated_sundown, stranger_pays }

pub spec fn is_undealt(sale: Sale, thing: Thing) -> Bool {
  every deal in sale.ledger.deals { deal.thing != thing }
}

pub spec fn who_came_for(sale: Sale, thing: Thing) -> Person? {
  sale.visits.first_where(visit => visit.thing == thing and visit.arrives <= sale.minute)?.buyer
}

// What another buyer asks for a thing that they made this payment for.
pub spec fn their_price(sale: Sale, payment: Payment) -> Int {
  is_moved = sale.told.has(payment.thing) and payment.payer != :dealer
  payment.coins * (if is_moved { 50 } else { 150 }) / 100
}

// Nobody has time for a deal at sundown.
pub proof fn no_deal_at_sundown(sale: Sale, move: Move) {
  require sale.minute == stated_sundown
  claim played(sale, move).ledger.deals == sale.ledger.deals
}

// The deal is on the books, and the thing is with its buyer. Its price has gone from one purse to
// the other. Nothing else has touched a purse or the tin, unless someone paid Amos in the ten
// minutes.
spec fn is_made(
  sale: Sale,
  next: Sale,
  seller: Person,
  buyer: Person,
  thing: Thing,
  coins: Int,
) -> Bool {
  (before, after) = (sale.ledger, next.ledger)
  after.deals.size == before.deals.size + 1
    and after.deals.last() is some(deal)
    and (deal.seller, deal.buyer, deal.thing) == (seller, buyer, thing)
    and deal.coins == coins
    and deal.minute == sale.minute
    and next.place(thing) == :home(buyer)
    and next.purse() == sale.purse() + if seller == :you { coins } else { -coins }
    and if after.payments == before.payments {
      after.tin == before.tin and every person: Person {
        after.purse(person) - before.purse(person)
          == if person == seller { coins } else if person == buyer { -coins } else { 0 }
      }
    }
}

// Whoever came for a thing pays the price for this minute and the stories told, with no trust.
pub proof fn selling_to_them_is_as_stated(sale: Sale, thing: Thing) {
  require sale.refusal(:sell_to_other(thing)) is none

  spec coins = stranger_pays(sale, thing, sale.minute)
  claim who_came_for(sale, thing) is some(buyer)
    and is_made(sale, played(sale, :sell_to_other(thing)), :you, buyer, thing, coins)
}

pub proof fn buying_from_them_is_as_stated(sale: Sale, thing: Thing) {
  require sale.refusal(:buy_from_other(thing)) is none

  spec next = played(sale, :buy_from_other(thing))
  claim sale.ledger.payment_for(thing) is some(payment)
    and is_made(sale, next, payment.payer, :you, thing, their_price(sale, payment))
}

// The card and the lawn show `deal_on_offer`, and that's just the deal that the press makes.
pub proof fn the_deal_is_the_one_shown(sale: Sale, move: Move, thing: Thing) {
  require sale.refusal(move) is none
  require move == :sell_to_other(thing) or move == :buy_from_other(thing)
  claim sale.deal_on_offer(thing) is some(deal) and played(sale, move).ledger.deals.last() == deal
}

// A deal stays on the books for good, and there's none but those that the player asks for.
pub proof fn deals_are_only_added(sale: Sale, move: Move) {
  spec (before, after) = (sale.ledger.deals, played(sale, move).ledger.deals)
  claim before.size <= after.size and after[..before.size] == before
  claim move is :sell_to_other(_) | :buy_from_other(_) or after == before
}

// The player's word is broken just by selling a thing whose use moved him. Nothing mends it, and a
// second such thing doesn't take the place of the first.
pub proof fn a_broken_word_is_as_stated(sale: Sale, move: Move) {
  spec next = played(sale, move)
  claim if sale.broken_word() is none
      and sale.refusal(move) is none
      and move is :sell_to_other(thing)
      and sale.lot(thing).use == :fond {
    next.broken_word() == thing
  } else {
    next.broken_word() == sale.broken_word()
  }
}
