// The conditions in `State.rules` on sign-offs and takings back.
import server/private_rows { Private }
import server/saved_state { Tx }
import ../share/roles { is_senior }
import ./people_rules { is_signed }
import ./rows { Decision }
import ./state { State }

pub fn are_never_changed(before: State, after: State) -> Bool {
  after.decisions.all_changes(before.decisions, (_, old_row, new_row) => {
    keeps_decisions(old_row, new_row)
  })
}

pub fn are_decided_by_seniors(before: State, after: State, tx: Tx) -> Bool {
  after.decisions.all_changes(before.decisions, ((apprentice_id, _), old_row, new_row) => {
    is_senior(tx.role)
      and apprentice_id != tx.user_id
      and new_row?.owner == apprentice_id
      and signs_new_decisions(old_row, new_row, tx)
  })
}

// ## One row of decisions, as it was before a change and after

type Row = Private<List<Decision>>

pub fn keeps_decisions(old_row: Row?, new_row: Row?) -> Bool {
  (earlier, later) = (decisions_in(old_row), decisions_in(new_row))
  later.starts_with(earlier)
}

pub fn signs_new_decisions(old_row: Row?, new_row: Row?, tx: Tx) -> Bool {
  (earlier, later) = (decisions_in(old_row), decisions_in(new_row))
  later[min(earlier.size, later.size)..].all(decision => is_signed(decision.saved, tx))
}

fn decisions_in(row: Row?) -> List<Decision> {
  stored = row else return []
  stored.read(private_rows.read_as(stored.owner)) else panic("its owner can read a row")
}
