// Mrs. Vance's last round, proved for every sale, every move and any plan of visits.
import ./moves { Move }
import ./promises { played }
import ./sale { Sale }

spec fn reaches_the_round(sale: Sale, next: Sale) -> Bool { sale.minute < 345 <= next.minute }

// Only the move that reaches 6:45 has her round in it. The clock never goes back, so that's once.
pub proof fn the_round_happens_once(sale: Sale, move: Move) {
  spec next = played(sale, move)
  claim sale.minute <= next.minute
  claim if reaches_the_round(sale, next) { next.round.size <= 3 } else { next.round == sale.round }
}
