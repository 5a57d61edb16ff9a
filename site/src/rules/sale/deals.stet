// The player's deals with the other buyers, and the word that selling to one can break.
part of sale

const trust_for_selling_to_other = -2
const trust_for_a_broken_word = -6

// The deal that another buyer would make in this thing right now, if there were the time and the
// money.
pub fn Sale.deal_on_offer(self, thing: Thing) -> Deal? {
  if @ledger.deal_in(thing) is not none { return none }
  match @place(thing) {
    :home(:you) => {
      visit = try @visits.first_where(visit => visit.thing == thing and visit.arrives <= @minute)
      Deal {
        seller: :you,
        buyer: visit.buyer,
        thing,
        coins: @stranger_price(thing, @minute),
        minute: @minute,
      }
    }
    :home(seller) if seller != :amos => {
      paid = (try @ledger.payment_for(thing)).coins
      coins = if @story_moves(seller, thing) { paid / 2 } else { paid * 3 / 2 }
      Deal { seller, buyer: :you, thing, coins, minute: @minute }
    }
    else => none
  }
}

// The player passes on a thing's story, if they've heard it, to whoever they're buying it from.
pub fn Sale.story_moves(self, seller: Person, thing: Thing) -> Bool {
  @told.has(thing) and seller.is_moved_by_stories()
}

fn Sale.deal_refusal(self, thing: Thing) -> Refusal? {
  if @ledger.deal_in(thing) is not none { return :already_done }
  deal = @deal_on_offer(thing) else return :unwanted
  if deal.coins > @ledger.purse(deal.buyer) { :too_poor } else { none }
}

// The player gave their word on a thing if the use that they named for it moved him.
pub fn Sale.has_word_on(self, thing: Thing) -> Bool { @lot(thing).use == :fond }

pub fn Sale.trust_for_selling_to_other(self, thing: Thing) -> Int {
  if @has_word_on(thing) { trust_for_a_broken_word } else { trust_for_selling_to_other }
}

// The first thing that the player sold in spite of their word.
pub fn Sale.broken_word(self) -> Thing? {
  @ledger.deals.first_where(deal => deal.seller == :you and @has_word_on(deal.thing))?.thing
}

fn Sale.player_deals(edit self, thing: Thing) {
  proved require @deal_refusal(thing) is none and not @is_over
  claim every other: Thing {
    @lot(other)
      == if other == thing {
        Lot { ..old @lot(thing), place: @place(thing) }
      } else {
        old @lot(other)
      }
  }

  claim @place(thing) is :home(:you | :dealer | :nurse | :boy)
  claim @broken_word()
    == if old @broken_word() is none and old @place(thing) == :home(:you) and @has_word_on(thing) {
      some(thing)
    } else {
      old @broken_word()
    }

  deal = @deal_on_offer(thing) else panic("a deal that isn't on offer is refused")
  @lots[Int(thing)].place = :home(deal.buyer)
  @ledger.settle(deal)
  if deal.seller == :you { @change_trust(@trust_for_selling_to_other(thing)) }
}
