import server/scenarios { anonymous }
import ../shop { manager, sign_up, with_server }

test "the shop opens a repair for a customer who has an account" with scenarios {
  with_server(() => {
    (meg, ann) = (manager(), sign_up("ann"))
    body = `{"customer":"Ann","watch":"Omega 321"}`
    expect anonymous().post("/repairs", body).status() == 401
    expect ann.post("/repairs", body).status() == 403

    opened = meg.post("/repairs", body)
    expect opened.status() == 201
    expect opened.text_at("customer") == "ann" and opened.text_at("opened.by") == "meg"

    expect meg.post("/repairs", `{"customer":"bo","watch":"Seiko"}`).text_at("field") == "customer"
    expect meg.post("/repairs", `{"customer":"ann","watch":" "}`).text_at("field") == "watch"
  })
}
