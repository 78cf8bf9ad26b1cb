// Tests of how one manager takes over from another.
import server/scenarios { anonymous, kill, start }
import ./shop { appoint, dismiss, log_in, outcome, sign_up, start_as, with_server }

test "a shop replaces its manager, and then replaces her successor" with scenarios {
  with_server(() => {
    (meg, walt, ann, _) = (shop.manager(), shop.hire("walt"), sign_up("ann"), sign_up("bo"))
    (anns, megs) = (shop.open_repair(meg, "ann"), shop.open_repair(walt, "meg"))
    expect shop.remove(meg, anns, "dial").status() == 201
    expect shop.quote(walt, megs, [("clean", 200)]).status() == 201
    record = ann.get(anns)

    // Adding Nora dismisses nobody.
    nora = start_as("nora")
    expect meg.get(anns).status() == 200
    expect appoint(meg, "bo").status() == 204 and dismiss(meg, "bo").status() == 204
    expect outcome(dismiss(meg, "nora")) == "403 outranked"
    expect outcome(appoint(meg, "nora")) == "403 outranked"
    expect outcome(dismiss(nora, "nora")) == "403 outranked"
    expect dismiss(walt, "meg").status() == 403

    // A start under Meg's name doesn't move her ahead.
    _ = start_as("meg")
    expect outcome(dismiss(meg, "nora")) == "403 outranked"
    expect outcome(dismiss(nora, "meg")) == "204"

    // The token that she has had all along is now a customer's.
    expect meg.get(anns).status() == 404
    expect shop.write_off(meg, anns, 1, "Lost.").status() == 403
    expect appoint(meg, "bo").status() == 403
    listed = meg.get("/repairs")
    expect listed.int_at("repairs.size") == 1
    expect "/repairs/{listed.text_at("repairs.0.id")}" == megs
    expect shop.accept(meg, megs, 1).status() == 200
    expect ann.get(anns).body == record.body and record.text_at("opened.by") == "meg"

    // A start under an account's name gives it no standing, and no new password.
    kill()
    start(["MANAGER_NAME=meg", "MANAGER_PASSWORD=another password"])
    expect anonymous().post("/login", `{"name":"meg","password":"another password"}`).status()
      == 401
    expect log_in("meg").get(anns).status() == 404
    expect appoint(nora, "bo").status() == 204
    _ = start_as("walt")
    expect dismiss(walt, "bo").status() == 403

    // Otto keeps Nora on as a plain watchmaker.
    otto = start_as("otto")
    expect outcome(dismiss(nora, "otto")) == "403 outranked"
    expect appoint(otto, "nora").status() == 204
    expect nora.get(anns).status() == 200 and dismiss(nora, "bo").status() == 403

    // He takes Meg back as one too.
    expect appoint(otto, "meg").status() == 204
    expect meg.get(anns).status() == 200 and dismiss(meg, "walt").status() == 403
  })
}

test "managers from the first releases are equals, and a new one can dismiss them all"
    with scenarios {
  shop.with_old_managers(["meg", "nora"], () => {
    (meg, nora, _) = (log_in("meg"), log_in("nora"), sign_up("bo"))
    expect appoint(meg, "bo").status() == 204 and appoint(nora, "bo").status() == 204
    expect outcome(dismiss(meg, "nora")) == "403 outranked"
    expect outcome(dismiss(nora, "meg")) == "403 outranked"

    otto = start_as("otto")
    expect outcome(dismiss(otto, "meg")) == "204"
    expect outcome(dismiss(otto, "nora")) == "204"
  })
}
