// The names that other buyers leave on things that are held.
import ../clock { Minute }
import ../moves { Move }
import ../people { Person }
import ../sale { Sale, started }
import ../things { Thing }
import ./goodbye { saying_goodbye }
import ./other_buyers { time_passes }
import ./playing { starting_a_move }
import ./vocabulary {
  cannot_buy, is_in_line, new_payments, played, second_look, stated_sundown, stranger_pays,
}

// A name is on an unsold thing, for five minutes after its offer's deadline or for the goodbye. So
// a renewed offer puts it off, and it's gone once the thing is bought or its time has come.
pub proof fn a_name_is_as_stated(sale: Sale, thing: Thing) {
  claim if sale.name_on(thing) is some(name) {
    sale.place(thing) == :lawn
      and not sale.is_over
      and if name.decides is some(minute) {
        second_look(sale.lot(thing)) == minute and sale.minute < minute
      } else {
        sale.offer(thing)?.until == stated_sundown
      }
  }
}

// A name is left only by a buyer who found the thing held, and nobody else's takes its place.
pub proof fn a_name_is_earned(sale: Sale, move: Move, thing: Thing) {
  spec next = played(sale, move)
  claim if next.name_on(thing) is some(name) {
    is_in_line(sale, next, name.buyer, thing)
      and (sale.name_on(thing) is none or sale.name_on(thing)?.buyer == name.buyer)
  }

  if sale.refusal(move) is none and move != :say_goodbye {
    starting_a_move(sale, move)
    time_passes(sale, move)
    prove every person: Person {
      move == :buy(thing)
        or is_in_line(sale, next, person, thing)
          == is_in_line(started(sale, move), next, person, thing)
    }
  }
}

// No hold sends a buyer away for good. While their thing is unsold it keeps a name, until the
// second look has come and has found it too dear or more than they have.
pub proof fn a_name_gets_its_turn(sale: Sale, move: Move, buyer: Person, thing: Thing) {
  spec next = played(sale, move)
  claim if is_in_line(sale, next, buyer, thing)
      and next.place(thing) == :lawn
      and next.name_on(thing) is none {
    second_look(next.lot(thing)) is some(minute) and minute <= next.minute and any first: Person {
      is_in_line(sale, next, first, thing) and cannot_buy(next, first, thing, minute)
    }
  }

  if sale.refusal(move) is none and move != :say_goodbye {
    starting_a_move(sale, move)
    time_passes(sale, move)
    prove every person: Person {
      move == :buy(thing)
        or is_in_line(sale, next, person, thing)
          == is_in_line(started(sale, move), next, person, thing)
    }
  }
}

// At the goodbye, they have their turn before his present or the curb can take the thing.
pub proof fn a_name_comes_before_the_goodbye(sale: Sale, thing: Thing) {
  require sale.refusal(:say_goodbye) is none

  spec next = played(sale, :say_goodbye)
  claim if sale.name_on(thing) is some(name) and next.place(thing) != :home(name.buyer) {
    cannot_buy(next, name.buyer, thing, stated_sundown)
  }

  saying_goodbye(sale)
}

// The rest is what the steps of sale/other_buyers.stet claim, from which the claims above follow.

// A name is that of someone in line, and is never replaced by another.
pub spec fn names_are_earned(before: Sale, now: Sale) -> Bool {
  every thing: Thing {
    if now.lot(thing).waiting is some(buyer) {
      is_in_line(before, now, buyer, thing)
        and (before.lot(thing).waiting is none or before.lot(thing).waiting == buyer)
    }
  }
}

// Once someone is in line for a thing, it has a name on it until it's sold, or until that name is
// called and its buyer can't have it.
pub spec fn names_are_settled(before: Sale, now: Sale) -> Bool {
  every thing: Thing {
    every buyer: Person {
      if is_in_line(before, now, buyer, thing)
          and now.place(thing) == :lawn
          and now.lot(thing).waiting is none {
        second_look(before.lot(thing)) is some(minute)
          and minute <= now.minute
          and any first: Person {
            is_in_line(before, now, first, thing) and cannot_buy(now, first, thing, minute)
          }
      }
    }
  }
}

// The name on this thing has been called, if this was its minute, and otherwise nothing has
// changed.
pub spec fn was_called(before: Sale, now: Sale, thing: Thing, minute: Minute?) -> Bool {
  if before.name_on(thing) is some(name) and name.decides == minute {
    now.lot(thing).waiting is none
      and (now.place(thing) == :home(name.buyer)
        or (now.place(thing) == :lawn
          and cannot_buy(now, name.buyer, thing, minute else stated_sundown)))
  } else {
    now.lot(thing) == before.lot(thing)
  }
}

pub spec fn paid_by_names(before: Sale, now: Sale, minute: Minute?) -> Bool {
  every payment in new_payments(before, now) {
    before.name_on(payment.thing) is some(name)
      and name.buyer == payment.payer
      and name.decides == minute
      and payment.minute == (minute else stated_sundown)
      and payment.coins == stranger_pays(before, payment.thing, payment.minute)
  }
}
