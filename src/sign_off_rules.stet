// The conditions in `State.rules` on one row of decisions, as it was before a change and after.
import server/private_rows { Private }
import server/saved_state { Tx }
import ./job_rules { is_signed }
import ./rows { Decision }

type Row = Private<List<Decision>>

pub fn keeps_decisions(old_row: Row?, new_row: Row?) -> Bool {
  (earlier, later) = (decisions_in(old_row), decisions_in(new_row))
  later.starts_with(earlier)
}

pub fn signs_new_decisions(old_row: Row?, new_row: Row?, tx: Tx) -> Bool {
  (earlier, later) = (decisions_in(old_row), decisions_in(new_row))
  later[min(earlier.size, later.size)..].all(decision => is_signed(decision.saved, tx))
}

fn decisions_in(row: Row?) -> List<Decision> {
  stored = row else return []
  stored.read(private_rows.read_as(stored.owner)) else panic("its owner can read a row")
}
