// The person whose progress is being worked out, who may no longer be an apprentice.
import server/members { Member }
import ../share/roles
import ./rows { Style }

// A former apprentice has been promoted, or has left. She keeps her record.
pub data Learner { id: Text, is_former: Bool }

pub fn Learner.new(id: Str, account: Member?) -> Learner {
  member = account else return Learner { id, is_former: true }
  Learner { id, is_former: member.disabled or roles.is_senior(member.role) }
}

// Whether she's still learning this style here. If not, the seniors' lists leave her out of it.
pub fn Learner.is_current_in(self, style: Style) -> Bool { not @is_former and not style.is_retired }
