// Deals with the other buyers, proved for every sale, every move and any plan of visits.
import ./moves { Move }
import ./promises { played }
import ./sale { Sale }
import ./things { Thing }

// Nobody has time for a deal at sundown.
pub proof fn no_deal_at_sundown(sale: Sale, move: Move) {
  require sale.minute == 6 * 60
  claim played(sale, move).ledger.deals == sale.ledger.deals
}
