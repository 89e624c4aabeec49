// The conditions in `State.rules` on names and invitations, and what the others ask about a person.
import server/members { Member }
import server/saved_state { Tx }
import ../share/roles { is_senior }
import ./rows { Sender, Stamp }
import ./state { State }

pub fn are_named_by_themselves_or_a_senior(before: State, after: State, tx: Tx) -> Bool {
  is_senior(tx.role) or after.names.all_changes(before.names, (id, _, _) => id == tx.user_id)
}

// It's the accounts that change, so this looks at every row. There's at most one for each person.
pub fn open_invitations_have_senders(after: State, tx: Tx) -> Bool {
  after.invited_by.all().to_list().all(((invitee_id, sender)) => {
    tx.members.get(invitee_id)?.invited != true or has_kept_her_place(sender, tx)
  })
}

fn has_kept_her_place(sender: Sender, tx: Tx) -> Bool {
  tx.members.get(sender.user_id) is some(member)
    and not member.disabled
    and member.role >= sender.rank
}

// ## For the rules on other tables

// The time matters as well as the name, since a senior is warned of a correction that came late.
pub fn is_signed(stamp: Stamp?, tx: Tx) -> Bool {
  stamp?.user_id == tx.user_id and stamp?.at == tx.now
}

// Someone who is only invited doesn't count, since withdrawing an invitation removes the account.
pub fn is_working_senior(account: Member?) -> Bool {
  account is some(member) and is_senior(member.role) and not member.disabled and not member.invited
}
