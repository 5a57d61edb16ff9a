// What has become too dear, and who can still have it.
import ../moves { Move }
import ../sale { Sale }
import ../things { Thing }
import ./vocabulary { his_price, lets_go, played, stories_about }

// The other claims say `is_dear`, and this is what they mean by it.
pub proof fn dear_means_stirred(sale: Sale, thing: Thing) {
  claim sale.is_dear(thing) == (stories_about(thing, sale.told) >= thing.dear_at)
}

// Without an offer, he sells what's too dear just when its use moved him and his trust is 10.
pub proof fn what_is_dear_takes_a_friend(sale: Sale, thing: Thing) {
  require sale.place(thing) == :lawn and sale.is_dear(thing) and sale.offer(thing) is none
  claim (played(sale, :buy(thing)).place(thing) == :home(:you))
    == (lets_go(sale, thing) and his_price(sale, thing) <= sale.purse())
}

// Nor is there a way around that, by getting an offer first or by any other move before goodbye.
pub proof fn what_is_dear_stays_his(sale: Sale, move: Move, thing: Thing) {
  require sale.place(thing) == :lawn and sale.is_dear(thing) and sale.offer(thing) is none
  require not lets_go(sale, thing) and move != :say_goodbye

  spec next = played(sale, move)
  claim next.place(thing) == :lawn and next.offer(thing) is none and next.is_dear(thing)
}

// What has become too dear never goes to a stranger or to the curb.
pub proof fn what_is_dear_is_safe(sale: Sale, move: Move, thing: Thing) {
  require sale.place(thing) == :lawn and sale.is_dear(thing)
  claim played(sale, move).place(thing) is :lawn | :home(:amos | :you)
}

// Even the story that makes a thing too dear is in time to keep it from another buyer.
pub proof fn no_stranger_takes_what_is_dear(sale: Sale, move: Move, thing: Thing) {
  spec next = played(sale, move)
  claim if sale.place(thing) == :lawn and next.is_dear(thing) {
    next.place(thing) is :lawn | :home(:amos | :you)
  }
}

// The rest is what the steps of sale/playing.stet claim, from which the claims above follow.

// Even at the goodbye, what's too dear goes only to Amos or the player.
pub spec fn dear_goes_to_no_stranger(before: Sale, now: Sale) -> Bool {
  every thing: Thing {
    if before.place(thing) == :lawn and (before.is_dear(thing) or now.is_dear(thing)) {
      now.place(thing) is :lawn | :home(:amos | :you)
    }
  }
}
