// The one path by which a route changes a repair. Most routes only call `change_repair`. One that
// changes two repairs calls `transact`, and inside that `apply` for each in turn, or
// `apply_to_both` if it needs them at once.
import error
import json { Json }
import server/http { Request, Response }
import server/private_rows { Private }
import server/saved_state { Tx }
import ../access { Signer }
import ../record/refusal { Refusal }
import ../record/repair { Repair }
import ../record/words { NewExplanation }
import ../roles
import ../state { State, database }

// Clients count a repair's entries from 1, and the record counts them from 0.
pub type Number = Int where it >= 1

// The body of a change that has to be explained to the owner.
pub data Reason is Json { explanation: NewExplanation }

// The body of a change that has nothing more to say.
pub data NoFields is Json {}

// Fails with 400 unless the body is empty or `{}`. A route that ignored its body would drop any
// condition that was written there. This goes by the bytes, since `Request.has_body` counts an
// empty one that's sent in chunks.
pub fn check_no_fields(body: http.Body, fields: http.Later<NoFields>) {
  if not body.bytes.is_empty() { _ = fields.read() }
}

// Finds the repair, runs `change` on it, and saves it. That's one transaction, so whatever `change`
// checks is still true when it's saved.
//
// If there's an `obstacle`, the request gets that without the repair being read. A retry of a
// change that was saved still gets its first reply.
pub inline fn change_repair(
  caller: any saved_state.Author,
  request: Request,
  id: Str,
  obstacle: error.Error? = none,
  change: pure fn(edit Repair, Signer) -> Response fails Refusal,
) -> Response {
  transact(caller, request, (state, tx) => {
    if obstacle is some(refusal) { fail refusal }
    apply(edit state, tx, id, change)
  })
}

// Saves all that `changes` does, or none of it if that fails.
pub inline fn transact(
  caller: any saved_state.Author,
  request: Request,
  changes: pure fn(edit State, Tx) -> Response fails error.Error,
) -> Response {
  database.write(request, caller, (state, tx) => {
    // A nearly full store still takes staff's small changes. If it didn't take an owner's too, the
    // shop could keep a part while they were unable to withdraw their consent.
    if tx.role < roles.watchmaker { tx.allow_when_full() }
    changes(edit state, tx)
  })
}

// privacy.stet's proof covers this and not `change_repair`, so put whatever shapes a reply here.
pub inline fn apply<T: Owned>(
  edit state: State,
  tx: Tx,
  id: Str,
  change: pure fn(edit Repair, Signer) -> T fails Refusal,
) -> T {
  var repair = access.find_repair(state, access.writer_for(tx), id)
  reply = change(edit repair, access.signer_of(tx)) catch refusal { fail error_for(refusal) }

  put(edit state, id, repair)
  reply
}

// Does the same for two repairs, the second of which the request names in its field `to`. One that
// doesn't exist gets 404, and then the same one twice gets 400.
pub inline fn apply_to_both<T: Owned>(
  edit state: State,
  tx: Tx,
  from_id: Str,
  to_id: Str,
  change: pure fn(edit Repair, edit Repair, Signer) -> T fails Refusal,
) -> T {
  var from = access.find_repair(state, access.writer_for(tx), from_id)
  var to = access.find_repair(state, access.writer_for(tx), to_id)
  if to_id == from_id {
    fail error.with_field(error.bad_request("must be another repair"), "to")
  }

  reply = change(edit from, edit to, access.signer_of(tx)) catch refusal { fail error_for(refusal) }

  put(edit state, from_id, from)
  put(edit state, to_id, to)
  reply
}

inline fn put(edit state: State, id: Str, take repair: Repair) {
  state.repairs.put(id, Private(repair.owner.id, repair))
}

fn error_for(refusal: Refusal) -> error.Error {
  error.new(refusal.status, "{refusal.message}", code: "{refusal.code}")
}
