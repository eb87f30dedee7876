// Proves that asking about another's entry tells a substitute nothing. Nothing calls this code.
import calls { CallError, Seen }
import server/backend { Now, Tx, User }
import ./access { Accounts }
import ./booking { Remark }
import ./bookings { Version }
import ./entries
import ./state { State }

// Every export that lets a substitute name an entry. Add a case for each new one.
pub type Probe = read | accept | decline(Remark) | withdraw(Remark) | remark(Remark)

// They're refused just as they would be by an empty book, and nothing changes.
pub fn hides_anothers_entry(
  edit db: State,
  edit tx: Tx,
  accounts: Accounts,
  user: User,
  now: Now,
  guess: Seen<Version>,
  probe: Probe,
) -> ProofOnly<Bool> fails nothing {
  proved require db.is_in_order()
  claim result
  claim identical(db, old db)

  is_substitute = user.role == 0 and tx.user_id == user.id and not state.is_by_office(tx)
  if not is_substitute or guess.value.bookmark.id.substitute_id == user.id {
    return proof_only(true)
  }

  var empty = State {}

  // allow(lost-edit): The empty book is only there to compare with.
  unknowing = refusal(edit empty, edit tx, accounts, user, now, guess, probe)
  real = refusal(edit db, edit tx, accounts, user, now, guess, probe)
  proof_only(real is not none and identical(real, unknowing))
}

// Returns none if the call works, or fails in any other way.
fn refusal(
  edit db: State,
  edit tx: Tx,
  accounts: Accounts,
  user: User,
  now: Now,
  guess: Seen<Version>,
  probe: Probe,
) -> CallError? {
  {
    match probe {
      :read => _ = entries.one_in(db, accounts, user, now, guess.value.bookmark.id)
      :accept => bookings.accept(edit db, edit tx, guess)
      :decline(remark) => bookings.decline(edit db, edit tx, guess, remark)
      :withdraw(remark) => bookings.withdraw(edit db, edit tx, guess, remark)
      :remark(remark) => bookings.add_remark(edit db, edit tx, guess.value.bookmark.id, remark)
    }
  } catch failure {
    if failure is CallError(refused) { return refused }
  }

  none
}
