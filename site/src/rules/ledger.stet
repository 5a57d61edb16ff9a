// The day's money. A payment moves coins from a purse to Amos's tin, and a deal moves them from one
// purse to another.
import ./clock { Minute }
import ./money { Coins, coins_per_dollar }
import ./people { Person }
import ./things { Thing }

pub data Payment { payer: Person, thing: Thing, coins: Coins, minute: Minute }

pub data Deal { seller: Person, buyer: Person, thing: Thing, coins: Coins, minute: Minute }
  where seller != buyer

pub fn brought_by(person: Person) -> Coins { Int(person.dollars) * coins_per_dollar }

spec fn paid_by(payments: [Payment], person: Person) -> Int {
  payments.sum(payment => if payment.payer == person { payment.coins } else { 0 })
}

spec fn paid_in_deals(deals: [Deal], person: Person) -> Int {
  deals.sum(deal => if deal.buyer == person { deal.coins } else { 0 })
}

spec fn taken_in(deals: [Deal], person: Person) -> Int {
  deals.sum(deal => if deal.seller == person { deal.coins } else { 0 })
}

// `purses` is in the order of Person's cases. Amos's stays empty, since his takings are in the tin.
pub type Ledger {
  purses: [Coins; 5],
  pub readonly tin: Coins,
  pub readonly payments: List<Payment>,
  pub readonly deals: List<Deal>,
}
  // Each purse has changed by just what its owner has paid and taken in, and the tin holds just
  // what was paid to Amos.
  claim every person: Person {
    @purses[Int(person)]
      == brought_by(person)
        - paid_by(@payments, person)
        - paid_in_deals(@deals, person)
        + taken_in(@deals, person)
  }
  claim @tin == @payments.sum(payment => payment.coins)
  claim @tin + @purses[0] + @purses[1] + @purses[2] + @purses[3] + @purses[4] == 184 * 4

pub fn Ledger.new() -> Ledger {
  claim result.payments.is_empty() and result.deals.is_empty()

  purses: [Coins; 5] = [
    brought_by(:you), brought_by(:amos), brought_by(:dealer), brought_by(:nurse), brought_by(:boy),
  ]
  Ledger { purses, tin: 0, payments: [], deals: [] }
}

pub fn Ledger.purse(self, person: Person) -> Coins { @purses[Int(person)] }

pub data Account { paid: Int, took_in: Int }

pub fn Ledger.account(self, person: Person) -> Account {
  claim result.paid == paid_by(@payments, person) + paid_in_deals(@deals, person)
  claim result.took_in == taken_in(@deals, person)

  took_in = @deals.sum(deal => if deal.seller == person { deal.coins } else { 0 })
  Account { paid: brought_by(person) + took_in - @purse(person), took_in }
}

pub fn Ledger.payment_for(self, thing: Thing) -> Payment? {
  @payments.first_where(payment => payment.thing == thing)
}

pub fn Ledger.deal_in(self, thing: Thing) -> Deal? {
  @deals.first_where(deal => deal.thing == thing)
}

pub fn Ledger.pay(edit self, payment: Payment) {
  proved require payment.coins <= @purse(payment.payer)
  claim @payments == old @payments + [payment] and @deals == old @deals
  claim @purse(payment.payer) == old @purse(payment.payer) - payment.coins
  claim every other: Person { other == payment.payer or @purse(other) == old @purse(other) }

  @purses[Int(payment.payer)] -= payment.coins
  @tin += payment.coins
  @payments.push(payment)
}

pub fn Ledger.settle(edit self, deal: Deal) {
  proved require deal.coins <= @purse(deal.buyer)
  claim @deals == old @deals + [deal] and @payments == old @payments and @tin == old @tin
  claim @purse(deal.buyer) == old @purse(deal.buyer) - deal.coins
  claim @purse(deal.seller) == old @purse(deal.seller) + deal.coins
  claim every other: Person {
    other == deal.buyer or other == deal.seller or @purse(other) == old @purse(other)
  }

  @purses[Int(deal.buyer)] -= deal.coins
  @purses[Int(deal.seller)] += deal.coins
  @deals.push(deal)
}

// No coin is ever made or lost.
pub proof fn balances_to_the_coin(ledger: Ledger) {
  claim ledger.tin + Person.all.sum(person => ledger.purse(person)) == Person.all.sum(brought_by)
}

test "a payment goes from one purse to the tin" {
  var ledger = Ledger()
  ledger.pay(Payment { payer: :boy, thing: :moon, coins: 21, minute: 90 })
  expect Person.all.map(person => ledger.purse(person)) == [120, 0, 320, 240, 35]
  expect ledger.tin == 21
  expect ledger.payment_for(:moon)?.minute == 90
  expect ledger.payment_for(:bed) is none
}
