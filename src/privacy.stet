// Proves that a customer who asks for a repair by its id learns nothing of anyone else's. Nothing
// calls this code. A proof can't follow a list's walk, so main.tests tests those.
import error
import server/http { Response, SignedIn }
import server/saved_state { Tx }
import ./access { Signer }
import ./record/refusal { Refusal }
import ./record/repair { Repair }
import ./roles
import ./routes/changes
import ./routes/repairs
import ./state { State }

type Outcome<T> = replied(T) | refused(error.Error)

fn outcome<T>(reply: fn() -> T fails error.Error) -> Outcome<T> {
  :replied(reply() catch refusal { return :refused(refusal) })
}

// Whatever another customer's repair holds, a read gets what it would if there were no such repair.
// `fails nothing` makes sure that refusals are compared too.
pub fn other_repair_changes_no_read(
  edit state: State,
  caller: SignedIn<Text>,
  asked_id: Str,
  other_id: Str,
) -> ProofOnly<Bool> fails nothing {
  claim result

  other = state.repairs.get(other_id) else return proof_only(true)
  if caller.id == other.owner or caller.role >= roles.watchmaker { return proof_only(true) }

  with_it = outcome(() => repairs.record_for(state, caller, asked_id))
  state.repairs.remove(other_id)
  without_it = outcome(() => repairs.record_for(state, caller, asked_id))
  proof_only(identical(with_it, without_it))
}

// The same goes for the reply to any change, such as an answer or a consent.
pub fn other_repair_changes_no_write(
  edit state: State,
  tx: Tx,
  asked_id: Str,
  other_id: Str,
  change: pure fn(edit Repair, Signer) -> Response fails Refusal,
) -> ProofOnly<Bool> fails nothing {
  claim result

  other = state.repairs.get(other_id) else return proof_only(true)
  if tx.user_id == other.owner or tx.role >= roles.watchmaker { return proof_only(true) }

  var bare = copy state

  // allow(lost-edit): only the replies are compared
  bare.repairs.remove(other_id)
  with_it = outcome(() => changes.apply(edit state, tx, asked_id, change))
  without_it = outcome(() => changes.apply(edit bare, tx, asked_id, change))
  proof_only(identical(with_it, without_it))
}
