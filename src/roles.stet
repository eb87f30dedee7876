// Each account has one role, which is saved as its rank (`user.role`). An export that takes `Staff`
// in place of `User` refuses anyone whose rank is below the office's.
import calls
import server/saved_state { Tx }

pub type Role = substitute | office | head

// The gap is for roles that you add later, since a saved rank can't change its meaning.
pub table Role.rank(self) -> Int {
  :substitute => 0
  :office     => 1
  :head       => 5
}

pub fn with_rank(rank: Int) -> Role {
  Role.all.filter(role => role.rank() <= rank).max_by(role => role.rank()) else :substitute
}

pub fn check_at_least(rank: Int, least: Role) {
  if rank < least.rank() { fail calls.forbidden("You aren't allowed to do that.") }
}

// A job that acts for someone, as the sample's does, has no `tx.role`, so their account decides.
pub fn is_by_office(tx: Tx) -> Bool {
  // The rules and the code both call this, so only this claim would notice a mistake in it.
  claim result == (tx.role > 0 or (tx.members.get(tx.user_id) is some(member) and member.role > 0))

  max(tx.role, tx.members.get(tx.user_id)?.role else 0) >= Role.office.rank()
}

// No job acts for a head.
pub fn is_by_head(tx: Tx) -> Bool {
  claim result == (tx.role >= 5)

  tx.role >= Role.head.rank()
}
