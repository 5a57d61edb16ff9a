// How one afternoon's sale stands. `play` is the only way to change it, so start with
// sale/playing.stet. Each of the other parts has one subject.
import ./claims/homes { is_unpaid, is_with }
import ./claims/vocabulary { second_look, stated_round_minute }
import ./clock { Minute, sundown }
import ./haggling { Bid, Offer, Reply, bids_per_thing, minutes_held, offered, trust_for_an_insult }
import ./ledger { Deal, Ledger, Payment }
import ./lot { Lot, Place, Use }
import ./money { Coins }
import ./moves { Move, Refusal, minutes_for, minutes_to_bid }
import ./people { Person }
import ./price { Price, Trust, full_trust, trust_for_asking }
import ./things { Need, Thing, thing_count }
import ./visits { Name, Visit, name_behind, round_minute, things_per_round }

part sale/playing, sale/with_amos, sale/deals, sale/other_buyers, sale/last_round, sale/goodbye

const first_trust = 2

pub type Sale {
  pub readonly minute: Minute,
  pub readonly trust: Trust,
  pub readonly told: List<Thing>,  // These are the things whose stories he has told, in order.
  pub readonly ledger: Ledger,
  pub readonly visits: List<Visit>,
  pub readonly round: List<Payment>,  // These are the payments that were for Mrs. Vance's round.
  pub readonly is_over: Bool,
  lots: List<Lot>,  // There is one for each thing, in the order of Thing's cases.
} where lots.size == thing_count
  // Nothing is on the curb until the sale is over, and nothing is left on the lawn afterward.
  claim every thing: Thing {
    @lots[Int(thing)].place != if @is_over { Place.lawn } else { Place.curb }
  }
  // No deadline is later than a new offer's would be, so a second bid can't shorten the first
  // offer.
  claim every thing: Thing {
    if @lots[Int(thing)].offer is some(offer) { offer.until <= deadline(@minute) }
  }
  // A name is another buyer's, on an unsold thing that was held, and it never outlasts its minute.
  claim every thing: Thing {
    if @lots[Int(thing)].waiting is some(buyer) {
      buyer is :dealer | :nurse | :boy
        and @lots[Int(thing)].place == :lawn
        and @lots[Int(thing)].offer is not none
        and if second_look(@lots[Int(thing)]) is some(minute) { @minute < minute }
    }
  }
  // Whatever has been paid for is with its last buyer, unless the player gave it back.
  claim every payment in @ledger.payments {
    is_with(@lots, payment.thing, payment.payer)
      or any deal in @ledger.deals { deal.thing == payment.thing }
  }
  claim every deal in @ledger.deals { is_with(@lots, deal.thing, deal.buyer) }
  // A deal is between the player and another buyer, and its seller had bought the thing from Amos.
  claim every deal in @ledger.deals {
    (deal.seller, deal.buyer) is (:you, :dealer | :nurse | :boy) | (:dealer | :nurse | :boy, :you)
      and any payment in @ledger.payments {
        payment.thing == deal.thing and payment.payer == deal.seller
      }
  }
  // Whatever is in a buyer's home was paid for, apart from one thing that the player may leave
  // with.
  claim every thing: Thing {
    if is_unpaid(@lots, @ledger, thing) {
      @is_over
        and @lots[Int(thing)].place == :home(:you)
        and every other: Thing { other == thing or not is_unpaid(@lots, @ledger, other) }
    }
  }
  // Amos is paid for nothing twice, and nothing is in two deals.
  claim every later in 0..@ledger.payments.size {
    every earlier in 0..later {
      @ledger.payments[earlier].thing != @ledger.payments[later].thing
    }
  }
  claim every later in 0..@ledger.deals.size {
    every earlier in 0..later { @ledger.deals[earlier].thing != @ledger.deals[later].thing }
  }
  // Mrs. Vance's round is at 6:45, and takes three things at most.
  claim @round.size <= if @minute < stated_round_minute { 0 } else { 3 }
  claim every payment in @round {
    payment.payer == :dealer and payment.minute == stated_round_minute
  }

pub fn Sale.new(take visits: List<Visit>) -> Sale {
  Sale {
    minute: 0,
    trust: first_trust,
    told: [],
    ledger: Ledger(),
    visits,
    round: [],
    is_over: false,
    lots: List.filled(thing_count, Lot {}),
  }
}

pub fn Sale.lot(self, thing: Thing) -> Lot { @lots[Int(thing)] }

pub fn Sale.place(self, thing: Thing) -> Place { @lots[Int(thing)].place }

pub fn Sale.things_in(self, place: Place) -> List<Thing> {
  claim every thing: Thing { result.has(thing) == (@place(thing) == place) }

  Thing.all.filter(thing => @place(thing) == place)
}

pub fn Sale.needs_met(self) -> List<Need> {
  owned = @things_in(:home(:you))
  Need.all.filter(need => owned.any(thing => thing.need == need))
}

pub fn Sale.purse(self) -> Coins { @ledger.purse(:you) }
