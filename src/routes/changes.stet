// The one path by which a route changes a single repair.
import error
import json { Json }
import server/http { Request, Response }
import server/private_rows { Private }
import server/saved_state { Tx }
import ../access { Signer }
import ../record/refusal { Refusal }
import ../record/repair { Repair }
import ../record/words { NewExplanation }
import ../roles
import ../state { State, database }

// Clients count a repair's entries from 1, and the record counts them from 0.
pub type Number = Int where it >= 1

// The body of a change that has to be explained to the owner.
pub data Reason is Json { explanation: NewExplanation }

// The body of a change that has nothing more to say.
pub data NoFields is Json {}

// Fails with 400 unless the body is empty or `{}`. A route that ignored its body would drop any
// condition that was written there. This goes by the bytes, since `Request.has_body` counts an
// empty one that's sent in chunks.
pub fn check_no_fields(body: http.Body, fields: http.Later<NoFields>) {
  if not body.bytes.is_empty() { _ = fields.read() }
}

// Finds the repair, runs `change` on it, and saves it. That's one transaction, so whatever `change`
// checks is still true when it's saved.
//
// If there's an `obstacle`, the request gets that without the repair being read. A retry of a
// change that was saved still gets its first reply.
pub inline fn change_repair(
  caller: any saved_state.Author,
  request: Request,
  id: Str,
  obstacle: error.Error? = none,
  change: pure fn(edit Repair, Signer) -> Response fails Refusal,
) -> Response {
  database.write(request, caller, (state, tx) => {
    if obstacle is some(refusal) { fail refusal }

    // A nearly full store still takes staff's small changes. If it didn't take an owner's too, the
    // shop could keep a part while they were unable to withdraw their consent.
    if tx.role < roles.watchmaker { tx.allow_when_full() }
    apply(edit state, tx, id, change)
  })
}

// privacy.stet's proof covers this and not `change_repair`, so put whatever shapes a reply here.
pub inline fn apply(
  edit state: State,
  tx: Tx,
  id: Str,
  change: pure fn(edit Repair, Signer) -> Response fails Refusal,
) -> Response {
  var repair = access.find_repair(state, access.writer_for(tx), id)
  response = change(edit repair, access.signer_of(tx)) catch refusal { fail error_for(refusal) }

  state.repairs.put(id, Private(repair.owner.id, repair))
  response
}

pub fn error_for(refusal: Refusal) -> error.Error {
  error.new(refusal.status, "{refusal.message}", code: "{refusal.code()}")
}
