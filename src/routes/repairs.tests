import server/scenarios { anonymous }
import ../shop { manager, open_repair, sign_up, with_server }

test "the shop opens a repair for a customer who has an account" with scenarios {
  with_server(() => {
    (meg, ann) = (manager(), sign_up("ann"))
    body = `{"customer":"Ann","watch":"Omega 321"}`
    expect anonymous().post("/repairs", body).status() == 401
    expect ann.post("/repairs", body).status() == 403

    opened = meg.post("/repairs", body)
    expect opened.status() == 201
    expect opened.text_at("customer") == "ann" and opened.text_at("opened.by") == "meg"

    expect meg.post("/repairs", `{"customer":"bo","watch":"Seiko"}`).text_at("field") == "customer"
    expect meg.post("/repairs", `{"customer":"ann","watch":" "}`).text_at("field") == "watch"
  })
}

test "a customer sees only their own repairs, and the shop sees them all" with scenarios {
  with_server(() => {
    (meg, ann, bo) = (manager(), sign_up("ann"), sign_up("bo"))
    (anns, _) = (open_repair(meg, "ann"), open_repair(meg, "bo"))
    expect ann.get(anns).text_at("watch") == "ann's Omega"
    expect meg.get(anns).body == ann.get(anns).body
    expect bo.get(anns).status() == 404 and bo.get(anns).body == bo.get("/repairs/none").body
    expect anonymous().get(anns).status() == 401

    expect bo.get("/repairs").int_at("repairs.size") == 1
    expect bo.get("/repairs").text_at("repairs.0.customer") == "bo"
    expect meg.get("/repairs").int_at("repairs.size") == 2
  })
}

test "repairs are listed in pages, newest first" with scenarios {
  with_server(() => {
    (meg, ann) = (manager(), sign_up("ann"))
    paths = List.filled_by(3, _ => open_repair(meg, "ann"))
    for client in [meg, ann] {
      first = client.get("/repairs?limit=2")
      expect first.int_at("repairs.size") == 2 and paths[2].ends_with(first.text_at("repairs.0.id"))
      last = client.get("/repairs?limit=2&from={first.text_at("next")}")
      expect paths[0].ends_with(last.text_at("repairs.0.id")) and last.json_at("next") == "null"
    }
  })
}
