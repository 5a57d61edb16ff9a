// The day's money. Coins only ever move from a buyer's purse to Amos's tin.
import ./clock { Minute }
import ./money { Coins, coins_per_dollar }
import ./people { Person }
import ./things { Thing }

pub data Payment { payer: Person, thing: Thing, coins: Coins, minute: Minute }

pub fn brought_by(person: Person) -> Coins { Int(person.dollars) * coins_per_dollar }

spec fn paid_by(payments: [Payment], person: Person) -> Int {
  payments.sum(payment => if payment.payer == person { payment.coins } else { 0 })
}

// `purses` is in the order of Person's cases. Amos's stays empty, since his takings are in the tin.
pub type Ledger {
  purses: [Coins; 5],
  pub readonly tin: Coins,
  pub readonly payments: List<Payment>,
}
  // Each purse is short by just what its owner has paid, and the tin holds just what was paid.
  claim every person: Person {
    @purses[Int(person)] == brought_by(person) - paid_by(@payments, person)
  }
  claim @tin == @payments.sum(payment => payment.coins)

pub fn Ledger.new() -> Ledger {
  claim result.payments.is_empty()

  purses: [Coins; 5] = [
    brought_by(:you), brought_by(:amos), brought_by(:dealer), brought_by(:nurse), brought_by(:boy),
  ]
  Ledger { purses, tin: 0, payments: [] }
}

pub fn Ledger.purse(self, person: Person) -> Coins { @purses[Int(person)] }

pub fn Ledger.payment_for(self, thing: Thing) -> Payment? {
  @payments.first_where(payment => payment.thing == thing)
}

pub fn Ledger.pay(edit self, payment: Payment) {
  proved require payment.coins <= @purse(payment.payer)
  claim @payments == old @payments + [payment]
  claim @purse(payment.payer) == old @purse(payment.payer) - payment.coins
  claim every other: Person { other == payment.payer or @purse(other) == old @purse(other) }

  @purses[Int(payment.payer)] -= payment.coins
  @tin += payment.coins
  @payments.push(payment)
}

// No coin is ever made or lost.
pub proof fn balances_to_the_coin(ledger: Ledger) {
  claim ledger.tin + Person.all.sum(person => ledger.purse(person)) == Person.all.sum(brought_by)
}

test "a payment goes from one purse to the tin" {
  var ledger = Ledger()
  ledger.pay(Payment { payer: :boy, thing: :moon, coins: 21, minute: 90 })
  expect Person.all.map(person => ledger.purse(person)) == [120, 0, 320, 240, 35]
  expect ledger.tin == 21
  expect ledger.payment_for(:moon)?.minute == 90
  expect ledger.payment_for(:bed) is none
}
