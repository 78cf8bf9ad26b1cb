// The routes that account for the original parts taken out of a watch.
import json { Json }
import server/http { Created, Reply, Request, Response, SignedIn, Staff }
import server/rate
import server/rules
import server/verbs { Verbs }
import ../headroom
import ../record/part { Fate }
import ../record/refusal { Refusal }
import ../record/repair { Repair }
import ../record/words { NewLabel }
import ./changes { NoFields, Number, Reason, change_repair, check_no_fields }
import ./views

pub fn add_routes(edit router: http.Router<Text>) {
  router.write("POST /repairs/:id/parts", record_removal)
  router.write("POST /repairs/:id/parts/:number/return", return_part)
  router.write("POST /repairs/:id/parts/:number/write-off", write_off_part)
  router.write("POST /repairs/:id/parts/:number/keep", keep_part)
  router.write("PUT /repairs/:id/parts/:number/consent", set_consent)
}

data NewPart is Json { description: NewLabel }

fn record_removal(caller: Staff<Text>, request: Request, id: Str, new: NewPart) -> Response {
  claim before Repair.record_removal(_, description, _) { description == new.description }

  change_repair(caller, request, id, (repair, signer) => {
    repair.record_removal(new.description, signer.stamp)
    Created(views.of_part(repair, repair.parts.size - 1)).respond()
  })
}

fn return_part(
  caller: Staff<Text>,
  request: Request,
  id: Str,
  number: Number,
  body: http.Body,
  fields: http.Later<NoFields>,
) -> Response {
  claim before Repair.settle_part(_, at, fate, _) { at == number - 1 and fate is :returned }

  check_no_fields(body, fields)
  settle(caller, request, id, number - 1, :returned)
}

fn write_off_part(
  caller: Staff<Text>,
  request: Request,
  id: Str,
  number: Number,
  reason: Reason,
) -> Response {
  claim before Repair.settle_part(_, at, fate, _) {
    at == number - 1 and fate == :written_off(reason.explanation)
  }

  settle(caller, request, id, number - 1, :written_off(reason.explanation))
}

fn keep_part(
  caller: Staff<Text>,
  request: Request,
  id: Str,
  number: Number,
  body: http.Body,
  fields: http.Later<NoFields>,
) -> Response {
  claim before Repair.settle_part(_, at, fate, _) { at == number - 1 and fate is :kept }
  claim before Repair.settle_part(_, _, _, _) { headroom.lets_owner_withdraw returned true }

  check_no_fields(body, fields)
  settle(caller, request, id, number - 1, :kept)
}

fn settle(caller: Staff<Text>, request: Request, id: Str, at: Int, fate: Fate) -> Response {
  // This can't wait until the repair has been read, since there may be no room for that.
  is_short = fate is :kept and not headroom.lets_owner_withdraw()
  obstacle = if is_short { some(headroom.refusal()) } else { none }
  change_repair(caller, request, id, obstacle, (repair, signer) => {
    repair.settle_part(at, fate, signer.stamp)
    http.json_of(200, views.of_part(repair, at))
  })
}

data NewConsent is Json { shop_may_keep: Bool }

// Each consent saves its whole repair again, and is the only change that uses up none of a repair's
// limits. This has room for every part of four full repairs at once.
const consent_rate = rate.Rate { name: "consents", n: 1, per: 1m, burst: 2_000 }

fn set_consent(
  caller: SignedIn<Text>,
  request: Request,
  id: Str,
  number: Number,
  new: NewConsent,
) -> Response {
  claim before Repair.set_consent(_, at, shop_may_keep, _) {
    at == number - 1 and shop_may_keep == new.shop_may_keep
  }

  // A no is safe to repeat. Without a key to store it needs no room, so a full server takes it.
  by = rules.caller(caller)
  author = if new.shop_may_keep { by } else { by.ignore_idempotency_key() }
  is_within_rate = rate.spend(consent_rate, caller.id, 1)
  change_repair(author, request, id, (repair, signer) => {
    // A withdrawal can't wait, and there's at most one for each yes.
    is_withdrawal =
      not new.shop_may_keep and repair.parts.get(number - 1)?.consent?.shop_may_keep == true
    if not is_within_rate and not is_withdrawal { fail Refusal.too_often }

    repair.set_consent(number - 1, new.shop_may_keep, signer.stamp)
    http.json_of(200, views.of_part(repair, number - 1))
  })
}
