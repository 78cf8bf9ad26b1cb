import json
import server/scenarios { TestClient }
import ../shop { outcome }

// Walt owns the repair, so he may send every change. It has an estimate to answer, and a part that
// the shop may keep.
fn with_own_repair(scene: fn(TestClient, Str)) {
  shop.with_server(() => {
    walt = shop.hire("walt")
    repair = shop.open_repair(walt, "walt")
    _ = (shop.quote(walt, repair, [("clean", 200)]), shop.remove(walt, repair, "dial"))
    expect shop.consent(walt, repair, 1, true).status() == 200
    scene(walt, repair)
  })
}

// The method and path of each change to this repair, including any that's added later.
fn changes_to(repair: Str) -> List<(Text, Text)> {
  scenarios.served_routes()
    .filter(((method, pattern)) => method != "GET" and pattern.starts_with("/repairs/:id"))
    .map(((method, pattern)) => {
      (copy method, pattern.replace("/repairs/:id", repair).replace(":number", "1"))
    })
}

test "no change to a repair is made from a body whose words it would drop" (words: Text)
    with scenarios {
  set_time_limit(120s)
  with_own_repair((walt, repair) => {
    earlier = walt.get(repair).body
    changes = changes_to(repair)
    expect not changes.is_empty()
    for (method, path) in changes {
      for body in [
        json.object().put("but {words}", true).finish(),
        json.object().put("condition", words).finish(),
        json.quote(words),
        "[{json.quote(words)}]",
        "\{} but {words}",
        "But {words}",
      ] {
        for type in [scenarios.BodyType.json, :text, :form] {
          expect walt.call(method, path, body, type).status() == 400
        }
      }
    }

    expect walt.get(repair).body == earlier
  })
}

test "an answer, a return and a keep take an empty body or object, and nothing else"
    with scenarios {
  action = each("estimates/1/accept", "estimates/1/decline", "parts/1/return", "parts/1/keep")
  with_own_repair((walt, repair) => {
    (path, earlier) = ("{repair}/{action}", walt.get(repair).body)
    for body in ["null", "false", "0", "[]", `""`, " ", "\{", `{}{}`] {
      expect walt.post(path, body).status() == 400
    }

    refused = walt.post(path, `{"note":null}`)
    expect outcome(refused) == "400 unknown_name"
    expect refused.body
      == walt.put("{repair}/parts/1/consent", `{"shop_may_keep":true,"note":null}`).body
    expect walt.get(repair).body == earlier
    expect walt.post(path, each("", `{}`, "\{ }\n")).status() == 200
  })
}
