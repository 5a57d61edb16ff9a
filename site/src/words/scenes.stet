// Puts a turn into words: what the player did, what Amos said, and what came of it.
import ../art/figures { Mood }
import ../rules/clock { time_of_day }
import ../rules/day { Turn }
import ../rules/haggling { Bid, Offer }
import ../rules/lot { Use }
import ../rules/money { dollars }
import ../rules/moves { minutes_to_wait }
import ../rules/people { Person }
import ../rules/sale { Sale, trust_to_let_go }
import ../rules/things { Thing }
import ./news
import ./phrases { the }
import ./stories
import ./uses
import ./voices

// In a deal, it's another buyer who speaks, and `reaction` is what Amos says to that. The mood is
// always his.
pub data Scene {
  deed: Text,
  speaker: Person = :amos,
  speech: Text,
  reaction: Text? = none,
  mood: Mood,
  news: List<Text> = [],
}

pub fn opening(sale: Sale) -> Scene {
  Scene {
    deed: "Amos Tolliver looks up from his cash tin.",
    speech: "Everything goes by sundown. My daughter's coming with the van, and there's only the one room "
      + "where I'm headed. It was my wife who knew what things cost. Look all you like. It's only furniture.",
    mood: :guarded,
    news: sale.visits.filter(visit => visit.arrives == 0).map(news.eyeing),
  }
}

pub fn scene(turn: Turn) -> Scene {
  exchange = match turn.move {
    :ask(thing) => Scene {
      deed: "You ask about {the(thing)}.",
      speech: stories.story(thing),
      mood: :wistful,
    }
    :tell(thing, use) => confiding(thing, use)
    :bid(thing, bid) => haggle(turn, thing, bid)
    :buy(thing) => buying_from_amos(turn.before, thing)
    :give_back(thing) => Scene {
      deed: "You carry {the(thing)} over to his side of the lawn.",
      speech: "But you paid for that. You've nothing to spare, I've seen your purse. Well. Well, now. Put it with my coat.",
      mood: :wistful,
    }
    :sell_to_other(thing) => selling_to_other(turn.after, thing)
    :buy_from_other(thing) => buying_from_other(turn.after, thing)
    :wait => small_talk(turn.after)
    :say_goodbye => farewell(turn.after)
  }

  Scene { ..exchange, news: news.of(turn) }
}

table mood_for(use: Use) -> Mood {
  :fond  => :easy
  :plain => :guarded
  :sore  => :hurt
}

fn confiding(thing: Thing, use: Use) -> Scene {
  wording = uses.wording(thing, use)
  Scene {
    deed: "You say what {the(thing)} is for: “{wording.said}.”",
    speech: wording.reply,
    mood: mood_for(use),
  }
}

// The price and the deadline that he states are read from the offer itself.
fn haggle(turn: Turn, thing: Thing, bid: Bid) -> Scene {
  (speech, mood): (Text, Mood) = match (turn.before.reply(thing, bid), turn.after.offer(thing)) {
    (:accepted(_), some(offer)) => ("Oh, go on, then. {promise(offer)}", :easy)
    (:countered(_), some(offer)) => ("I can't go that low. Call it {promise(offer)}", :guarded)
    (:insulted, some(offer)) => (
      "I'm moving, not dead. I said {dollars(offer.coins)} until {time_of_day(offer.until)}, and that stands.",
      :hurt,
    )
    (:insulted, none) => ("I'm moving, not dead. You'll get no promises from me for that.", :hurt)
    (_, none) => panic("any bid but an insult gets an offer")
  }

  Scene { deed: "You bid {dollars(bid)} for {the(thing)}.", speech, mood }
}

fn promise(offer: Offer) -> Text {
  "{dollars(offer.coins)}. I'll hold it for you until {time_of_day(offer.until)}."
}

fn buying_from_amos(sale: Sale, thing: Thing) -> Scene {
  amount = dollars(sale.cost(thing))
  deed = "You pay {amount} for {the(thing)}."
  (speech, mood): (Text, Mood) = if not sale.will_part_with(thing) {
    ("I wish I hadn't promised. But I gave you my word, and {amount} it is.", :wistful)
  } else if sale.is_dear(thing) {
    ("I didn't think I could. Take it quick, now, while I'm looking at the tree.", :wistful)
  } else if sale.told.has(thing) {
    (
      "Well, you know what it is now. That's more than most would. Leave it there till you go.",
      :easy,
    )
  } else {
    ("Sold. It was just a thing we had. You can leave it there till you go.", :guarded)
  }

  Scene { deed, speech, mood }
}

fn selling_to_other(sale: Sale, thing: Thing) -> Scene {
  deal = sale.ledger.deal_in(thing) else panic("the turn made this deal")
  amount = dollars(deal.coins)
  (reaction, mood): (Text, Mood) = if sale.has_word_on(thing) {
    ("You told me what it was for. I'd been picturing it.", :hurt)
  } else {
    ("Well, it's yours to sell. I hadn't known there'd be two sales on my lawn.", :guarded)
  }

  Scene {
    deed: "You sell {the(thing)} to {deal.buyer.title} for {amount}.",
    speaker: deal.buyer,
    speech: voices.on_buying_from_player(deal.buyer, amount),
    reaction,
    mood,
  }
}

fn buying_from_other(sale: Sale, thing: Thing) -> Scene {
  deal = sale.ledger.deal_in(thing) else panic("the turn made this deal")
  (amount, has_story) = (dollars(deal.coins), sale.told.has(thing))
  opening_words = if has_story { "You pass on its story, and buy" } else { "You buy" }
  Scene {
    deed: "{opening_words} {the(thing)} from {deal.seller.title} for {amount}.",
    speaker: deal.seller,
    speech: voices.on_selling_to_player(deal.seller, amount, has_story),
    mood: :easy,
  }
}

fn farewell(sale: Sale) -> Scene {
  (speech, mood): (Text, Mood) = if sale.broken_word() is some(thing) {
    (
      "You told me what {the(thing)} was for, and I believed you. I expect you needed the money. Well. There's the van.",
      :hurt,
    )
  } else if sale.present_given() is some(thing) {
    (
      "Wait. Take {the(thing)}. No, put that away, it isn't for sale. It's just going where it ought to. You'll write and tell me how it's getting on.",
      :wistful,
    )
  } else if sale.trust >= trust_to_let_go and not sale.told.is_empty() {
    thanks = if sale.told.any(stories.names_ida) {
      "I hadn't said her name out loud since Tuesday."
    } else {
      "It did me good to have somebody to tell."
    }

    ("{thanks} It's been a better day than I'd planned on. Mind how you go.", :easy)
  } else if not sale.told.is_empty() {
    ("I went on a bit, I expect. Well, that's the van. Good luck with the apartment.", :guarded)
  } else {
    ("That's that, then. I didn't catch your name. No, never mind, there's the van.", :guarded)
  }

  Scene { deed: "You say goodbye, as Josie's van turns into the street.", speech, mood }
}

fn small_talk(sale: Sale) -> Scene {
  Scene {
    deed: "You wander among the crates.",
    speech: remarks[sale.minute / minutes_to_wait - 1],
    mood: :easy,
  }
}

// There's one for each twenty minutes of the day, so waiting never gets the same remark twice.
const remarks: List<Text> = [
  "I knock a little off as the day goes. I'd sooner carry coins than chairs.",
  "That woman in the hat was here before I'd got my teeth in.",
  "It all looks smaller out of doors, doesn't it?",
  "First apartment? I can tell. You keep measuring things with your arms.",
  "You can ask, you know. I don't bite. I only go on a bit.",
  "There are squares on the wallpaper in there, where the sun never got.",
  "Ida would have had sandwiches out by now.",
  "I keep going in to put the kettle on, and then I remember it's out here.",
  "That's half the day gone. I thought it would feel longer.",
  "They've a piano at the new place. Nobody's allowed to play it.",
  "The people who bought the house seem nice. They're going to take out the hedge.",
  "There's the shade got to the steps. She used to shell peas there about now.",
  "I never knew we had so many things with legs.",
  "Josie called. She's past the county line.",
  "An hour or so. Whatever's left goes to the curb, and I won't watch.",
  "Look at that light. It always did flatter the place.",
  "Nearly there. If you've had your eye on something, now's the time.",
  "Well. There she goes, behind the Hendersons' hill.",
]
