import runtime
import tasks
import server/scenarios { TestClient }
import ../shop {
  consent, give_back, hire, keep, manager, open_repair, outcome, remove, sign_up, with_server,
  write_off,
}

// Walt has taken the crown out of Ann's watch.
fn with_removed_part(scene: fn(TestClient, TestClient, Str)) {
  with_server(() => {
    (ann, walt) = (sign_up("ann"), hire("walt"))
    repair = open_repair(walt, "ann")
    expect remove(walt, repair, "crown").int_at("number") == 1
    scene(ann, walt, repair)
  })
}

test "a removed part is held by the shop until it's returned" with scenarios {
  with_removed_part((ann, walt, repair) => {
    expect ann.get(repair).text_at("parts.0.description") == "crown"
    expect ann.get(repair).text_at("parts.0.status") == "held"
    expect remove(ann, repair, "dial").status() == 403 and give_back(ann, repair, 1).status() == 403
    expect give_back(walt, repair, 2).status() == 404

    expect give_back(walt, repair, 1).text_at("settled.by") == "walt"
    expect outcome(write_off(walt, repair, 1, "Lost.")) == "409 already_settled"
    expect ann.get(repair).text_at("parts.0.status") == "returned"
  })
}

test "a part can be named by its number alone, in any script's digits" with scenarios {
  with_removed_part((_, walt, repair) => {
    for number in ["401", "４０１", "٤٠١"] {
      expect remove(walt, repair, number).text_at("description") == number
    }
  })
}

test "a write-off needs an explanation, which the owner reads" with scenarios {
  with_removed_part((ann, walt, repair) => {
    expect walt.post("{repair}/parts/1/write-off", `{}`).status() == 400
    for blank in ["", " \n", "...", "\u{200b}", "\u{3164}", "\u{13441}"] {
      expect write_off(walt, repair, 1, blank).text_at("field") == "explanation"
    }

    expect write_off(walt, repair, 1, "It crumbled with rust.").status() == 200
    expect outcome(write_off(walt, repair, 1, "Another story.")) == "409 already_settled"
    expect ann.get(repair).text_at("parts.0.status") == "written_off"
    expect ann.get(repair).text_at("parts.0.explanation") == "It crumbled with rust."
  })
}

test "the shop keeps a part only with the owner's own consent to that part" with scenarios {
  with_removed_part((ann, walt, repair) => {
    expect outcome(consent(walt, repair, 1, true)) == "403 not_owner"
    expect outcome(consent(manager(), repair, 1, true)) == "403 not_owner"
    expect outcome(consent(sign_up("bo"), repair, 1, true)) == "404 not_found"
    expect ann.put("{repair}/parts/1/consent", `{}`).status() == 400
    expect outcome(keep(walt, repair, 1)) == "409 no_consent"

    // Consent can't be given ahead of a removal, and doesn't carry over to the next part.
    expect consent(ann, repair, 2, true).status() == 404
    expect consent(ann, repair, 1, true).text_at("consent.given.by") == "ann"
    _ = remove(walt, repair, "crown")
    expect outcome(keep(walt, repair, 2)) == "409 no_consent"

    expect keep(ann, repair, 1).status() == 403
    expect keep(walt, repair, 1).text_at("status") == "kept"
  })
}

test "the owner can withdraw consent until the shop has kept the part" with scenarios {
  with_removed_part((ann, walt, repair) => {
    _ = consent(ann, repair, 1, true)
    expect consent(ann, repair, 1, false).status() == 200
    expect outcome(keep(walt, repair, 1)) == "409 no_consent"

    _ = consent(ann, repair, 1, true)
    outcomes = simulate(only: [], () => {
      tasks.all(() => outcome(consent(ann, repair, 1, false)), () => outcome(keep(walt, repair, 1)))
    })

    expect outcomes is ("200", "409 no_consent") | ("409 already_settled", "200")
  })
}

test "a late retry never gives back a consent that was withdrawn, and a no always counts"
    with scenarios {
  with_removed_part((ann, walt, repair) => {
    yes = ann.with_header("idempotency-key", "yes")
    no = ann.with_header("idempotency-key", "no")
    expect consent(yes, repair, 1, true).status() == 200
    expect consent(no, repair, 1, false).status() == 200
    expect consent(yes, repair, 1, true).status() == 200
    expect outcome(keep(walt, repair, 1)) == "409 no_consent"

    expect consent(ann, repair, 1, true).status() == 200
    expect consent(no, repair, 1, false).status() == 200
    expect outcome(keep(walt, repair, 1)) == "409 no_consent"
  })
}

test "a server that's short of memory keeps no part, but a retry is told of one that it kept"
    with scenarios {
  with_removed_part((ann, walt, repair) => {
    for _ in 0..3 { _ = remove(walt, repair, "dial") }
    for number in 1..=4 { _ = consent(ann, repair, number, true) }
    with_key = walt.with_header("idempotency-key", "keep")
    kept = keep(with_key, repair, 1)

    runtime.simulate_memory_shortage(true)
    refused = keep(walt, repair, 2)
    expect outcome(refused) == "507 memory" and refused.text_at("message").contains("kept")
    expect ann.get(repair).text_at("parts.1.status") == "held"
    expect kept.status() == 200 and keep(with_key, repair, 1).body == kept.body
    expect consent(ann, repair, 3, false).status() == 200
    expect give_back(walt, repair, 3).status() == 200
    expect write_off(walt, repair, 4, "Rust").status() == 200

    runtime.simulate_memory_shortage(false)
    expect keep(walt, repair, 2).status() == 200
  })
}

// Ann sends all that an owner can, by turns with two tokens and to two repairs.
test "however an owner goes about it, they can't have their repairs saved without end"
    with scenarios {
  set_time_limit(120s)
  (first, second) = each((true, true), (false, false), (true, false))
  with_removed_part((ann, walt, repair) => {
    other = open_repair(walt, "ann")
    _ = remove(walt, other, "dial")
    for path in [repair, other] { _ = shop.quote(walt, path, [("clean", 200)]) }

    clients = [ann, shop.log_in("ann")]
    var saved = 0
    for at in 0..1_100 {
      client = clients[at % 2]
      path = if at % 4 < 2 { repair } else { other }
      replies = [
        consent(client, path, 1, first),
        consent(client.with_header("idempotency-key", "{at}"), path, 1, second),
        shop.accept(client, path, 1),
        shop.decline(client, path, 1),
      ]

      saved += replies.count(reply => reply.status() == 200)
    }

    expect saved == 2_000 + 2  // An answer to each estimate is the rest.
  })
}

test "an owner gets 2,000 consents at once and then one a minute, and can always withdraw"
    with scenarios {
  set_time_limit(120s)
  with_removed_part((ann, walt, repair) => {
    for _ in 1..20 { _ = remove(walt, repair, "screw") }
    for at in 0..2_000 {
      expect consent(ann, repair, at % 20 + 1, true).status() == 200
    }

    expect outcome(consent(ann, repair, 1, true)) == "429 too_often"

    for number in 1..=20 { expect consent(ann, repair, number, false).status() == 200 }
    expect outcome(consent(ann, repair, 1, true)) == "429 too_often"
    expect outcome(keep(walt, repair, 1)) == "409 no_consent"

    // It doesn't hold up her answers, or anyone else.
    _ = shop.quote(walt, repair, [("clean", 200)])
    expect shop.decline(ann, repair, 1).status() == 200
    (bo, bos) = (sign_up("bo"), open_repair(walt, "bo"))
    _ = remove(walt, bos, "dial")
    expect consent(bo, bos, 1, true).status() == 200

    scenarios.wait(1m)
    expect consent(ann, repair, 1, true).status() == 200
    expect outcome(consent(ann, repair, 2, true)) == "429 too_often"
  })
}
