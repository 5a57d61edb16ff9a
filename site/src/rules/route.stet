// The hands that a thing has passed through. The card, the rooms and the ending's list all tell it
// from this.
import ./clock { Minute }
import ./day { Day }
import ./ledger { Deal, Payment }
import ./things { Thing }

pub type Handover = sold_by_amos(Payment) | dealt(Deal) | given_back(Minute) | given_as_present

// These are in order. There are none for a thing that never left Amos, or that went to the curb.
pub fn route(day: Day, thing: Thing) -> List<Handover> {
  sale = day.sale
  payment = sale.ledger.payment_for(thing) else {
    return if sale.present_given() == thing { [:given_as_present] } else { [] }
  }

  var handovers: List<Handover> = [:sold_by_amos(payment)]
  if sale.ledger.deal_in(thing) is some(deal) { handovers.push(:dealt(deal)) }

  // No money changes hands for a gift, so only its turn has its time.
  if day.turns.first_where(turn => turn.move == :give_back(thing)) is some(turn) {
    handovers.push(:given_back(turn.before.minute))
  }

  handovers
}
