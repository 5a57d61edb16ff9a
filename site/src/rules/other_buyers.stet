// What the other buyers do, proved for every sale, every move and any plan of visits.
import ./haggling { Bid }
import ./moves { Move }
import ./promises { played }
import ./sale { Sale }
import ./terms { is_insult, price_at }
import ./things { Thing }
import ./visits { Visit }

// Nothing that the player does changes when a buyer will decide, or on what.
pub proof fn the_plan_is_fixed(sale: Sale, move: Move) {
  claim played(sale, move).visits == sale.visits
}

// A payment stays on the books for good, and the player makes one only by buying.
pub proof fn payments_are_only_added(sale: Sale, move: Move) {
  spec (before, after) = (sale.ledger.payments, played(sale, move).ledger.payments)
  claim before.size <= after.size and after[..before.size] == before
  claim every payment in after[before.size..] {
    payment.payer != :you or (move == :buy(payment.thing) and payment.minute == sale.minute)
  }
}

// Another buyer pays the price for their own minute and the stories told, with no trust. They buy
// only what they came for, and only at the time that the player was warned of.
pub proof fn others_pay_their_price(sale: Sale, move: Move) {
  spec next = played(sale, move)
  claim every payment in next.ledger.payments[sale.ledger.payments.size..] {
    payment.payer == :you
      or (payment.coins == price_at(payment.thing, payment.minute, 0, next.told)
        and sale.minute < payment.minute <= next.minute
        and any visit in sale.visits {
          visit.buyer == payment.payer
            and visit.thing == payment.thing
            and visit.decides == payment.minute
        })
  }
}

// Nobody else buys a thing within its offer's deadline, even during a move that runs past it.
pub proof fn others_wait_out_an_offer(sale: Sale, move: Move) {
  spec next = played(sale, move)
  claim every payment in next.ledger.payments[sale.ledger.payments.size..] {
    if payment.payer != :you and sale.offer(payment.thing) is some(offer) {
      offer.until < payment.minute
    }
  }
}

// Once a buyer's minute has come, their thing is left on the lawn only if it was held for the
// player, is too dear, or costs more than they have.
pub proof fn others_buy_if_they_can(sale: Sale, move: Move, visit: Visit) {
  require sale.visits.has(visit)

  spec next = played(sale, move)
  spec thing = visit.thing
  claim if sale.minute < visit.decides <= next.minute and next.place(thing) == :lawn {
    (next.lot(thing).offer is some(offer) and visit.decides <= offer.until)
      or next.is_dear(thing)
      or next.ledger.purse(visit.buyer) < price_at(thing, visit.decides, 0, next.told)
  }
}

// An insult keeps nobody off. Whoever decides during it is turned away only for an earlier offer,
// or because the thing is too dear or costs more than they have.
pub proof fn an_insult_keeps_nobody_off(sale: Sale, bid: Bid, visit: Visit) {
  require sale.visits.has(visit) and is_insult(sale, visit.thing, bid)

  spec thing = visit.thing
  spec next = played(sale, :bid(thing, bid))
  claim if sale.minute < visit.decides <= next.minute and next.place(thing) == :lawn {
    (sale.offer(thing) is some(offer) and visit.decides <= offer.until)
      or sale.is_dear(thing)
      or next.ledger.purse(visit.buyer) < price_at(thing, visit.decides, 0, sale.told)
  }
}
