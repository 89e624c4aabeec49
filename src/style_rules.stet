// The conditions in `State.rules` on styles.
import server/saved_state { Tx }
import ../share/roles { is_senior }
import ./state { State }

pub fn are_changed_by_seniors(before: State, after: State, tx: Tx) -> Bool {
  after.styles.all_changes(before.styles, (_, _, _) => is_senior(tx.role))
}

pub fn are_never_deleted(before: State, after: State) -> Bool {
  after.styles.all_changes(before.styles, (_, _, style) => style is not none)
}
