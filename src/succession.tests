// Tests of how one manager takes over from another.
import tasks
import server/scenarios { TestClient, anonymous, kill, start }
import ./shop { appoint, dismiss, log_in, outcome, sign_up, start_as, with_server }

test "a shop replaces its manager, and then replaces her successor" with scenarios {
  with_server(() => {
    (meg, walt, ann, _) = (shop.manager(), shop.hire("walt"), sign_up("ann"), sign_up("bo"))
    (anns, megs) = (shop.open_repair(meg, "ann"), shop.open_repair(walt, "meg"))
    expect shop.remove(meg, anns, "dial").status() == 201
    expect shop.quote(walt, megs, [("clean", 200)]).status() == 201
    record = ann.get(anns)

    // Adding Nora dismisses nobody.
    nora = start_as("nora")
    expect meg.get(anns).status() == 200
    expect appoint(meg, "bo").status() == 204 and dismiss(meg, "bo").status() == 204
    expect outcome(dismiss(meg, "nora")) == "403 outranked"
    expect outcome(appoint(meg, "nora")) == "403 outranked"
    expect outcome(dismiss(nora, "nora")) == "403 outranked"
    expect dismiss(walt, "meg").status() == 403

    // A start under Meg's name doesn't move her ahead.
    _ = start_as("meg")
    expect outcome(dismiss(meg, "nora")) == "403 outranked"
    expect outcome(dismiss(nora, "meg")) == "204"

    // The token that she has had all along is now a customer's.
    expect meg.get(anns).status() == 404
    expect shop.write_off(meg, anns, 1, "Lost.").status() == 403
    expect appoint(meg, "bo").status() == 403
    listed = meg.get("/repairs")
    expect listed.int_at("repairs.size") == 1
    expect "/repairs/{listed.text_at("repairs.0.id")}" == megs
    expect shop.accept(meg, megs, 1).status() == 200
    expect ann.get(anns).body == record.body and record.text_at("opened.by") == "meg"

    // A start under an account's name gives it no standing, and no new password.
    kill()
    start(["MANAGER_NAME=meg", "MANAGER_PASSWORD=another password"])
    expect anonymous().post("/login", `{"name":"meg","password":"another password"}`).status()
      == 401
    expect log_in("meg").get(anns).status() == 404
    expect appoint(nora, "bo").status() == 204
    _ = start_as("walt")
    expect dismiss(walt, "bo").status() == 403

    // Otto keeps Nora on as a plain watchmaker.
    otto = start_as("otto")
    expect outcome(dismiss(nora, "otto")) == "403 outranked"
    expect appoint(otto, "nora").status() == 204
    expect nora.get(anns).status() == 200 and dismiss(nora, "bo").status() == 403

    // He takes Meg back as one too.
    expect appoint(otto, "meg").status() == 204
    expect meg.get(anns).status() == 200 and dismiss(meg, "walt").status() == 403
  })
}

test "managers from the first releases are equals, and a new one can dismiss them all"
    with scenarios {
  shop.with_old_managers(["meg", "nora"], () => {
    (meg, nora, _) = (log_in("meg"), log_in("nora"), sign_up("bo"))
    expect appoint(meg, "bo").status() == 204 and appoint(nora, "bo").status() == 204
    expect outcome(dismiss(meg, "nora")) == "403 outranked"
    expect outcome(dismiss(nora, "meg")) == "403 outranked"

    otto = start_as("otto")
    expect outcome(dismiss(otto, "meg")) == "204"
    expect outcome(dismiss(otto, "nora")) == "204"
  })
}

test "a manager can be dismissed whatever their name, and a start can't add one under a taken name"
    with scenarios {
  with_server(() => {
    name = each("nora@example.com", "Nora Ann", "50%?#", "ノラ")
    nora = start_as(name)
    start(["MANAGER_NAME=MEG", "MANAGER_PASSWORD=another password"])
    expect outcome(dismiss(shop.manager(), name.percent_encode())) == "403 outranked"
    expect outcome(dismiss(start_as("otto"), name.percent_encode())) == "204"
    expect dismiss(nora, "meg").status() == 403
  })
}

fn is_warned_by_start_as(name: Str) -> Bool {
  since = scenarios.checkpoint()
  _ = start_as(name)
  since.was_logged("no working admin")
}

test "a start warns if its settings name an account that isn't a manager's, and only then"
    with scenarios {
  with_server(() => {
    _ = shop.hire("walt")
    for name in ["meg", "nora", "meg", "nora"] { expect not is_warned_by_start_as(name) }
    expect dismiss(log_in("nora"), "meg").status() == 204
    expect is_warned_by_start_as("meg") and is_warned_by_start_as("walt")
  })
}

test "a former manager can't repeat a change of staff, or finish one that's under way"
    with scenarios {
  with_server(() => {
    (meg, bo, _) = (shop.manager(), sign_up("bo"), sign_up("walt"))
    (repair, nora) = (shop.open_repair(meg, "walt"), start_as("nora"))
    retrying = meg.with_header("idempotency-key", "appoint")
    expect appoint(retrying, "walt").status() == 204

    // The library drops a request that has waited for seconds, if its caller's role was lowered.
    (delay, refusal) = each((900ms, "403 right_ended"), (10s, "503 unavailable"))
    method = each("PUT", "DELETE")
    (late, change) = tasks.all(
      () => outcome(meg.with_slow_body(delay).put("/watchmakers/bo", `{"a":"slow body"}`)),
      () => {
        scenarios.wait(delay / 3)
        nora.call(method, "/watchmakers/meg", "").status()
      },
    )

    expect late == refusal and change == 204
    expect bo.get(repair).status() == 404
    expect appoint(retrying, "walt").status() == 403
  })
}

test "three managers who all try to dismiss each other at once leave the newest" with scenarios {
  with_server(() => {
    (meg, nora, otto) = (shop.manager(), start_as("nora"), start_as("otto"))
    (by_meg, by_nora, by_otto) = simulate(only: [], () => {
      tasks.all(
        () => dismiss(meg, "otto").status(),
        () => dismiss(nora, "meg").status(),
        () => dismiss(otto, "nora").status(),
      )
    })

    // Only a manager gets as far as finding that there's no such account.
    expect (by_meg, by_otto) == (403, 204)
    expect (by_nora, dismiss(meg, "nobody").status()) is (204, 403) | (403, 404)
    expect dismiss(nora, "nobody").status() == 403 and dismiss(otto, "nobody").status() == 404
  })
}

// This runs many times, with a crash, a power loss, a full disk or a failed sync at each write.
test "whatever fails as a shop replaces its manager, it can finish, and a dismissal lasts"
    with scenarios {
  set_time_limit(120s)
  with_server(() => {
    (meg, _) = (shop.manager(), sign_up("ann"))
    repair = shop.open_repair(meg, "ann")
    simulate(() => start(["MANAGER_NAME=nora", "MANAGER_PASSWORD=nora password"]))

    nora = start_as("nora")
    dismissal = simulate(() => dismiss(nora, "meg"))
    if dismissal.end is not :status(204) { expect dismiss(nora, "meg").status() == 204 }

    scenarios.power_loss()
    _ = start_as("meg")
    expect meg.get(repair).status() == 404 and nora.get(repair).status() == 200
  })
}

// The rest compares the server with a plain model of who may do what, which is written from
// NOTES.md.

// Ann owns the only repair, and nothing below ever names her.
type Name = meg | nora | otto | walt

// `added` is when, in the model's own count. It's 0 for those from the first releases.
type Standing = customer | watchmaker | manager(added: Int)

type Step =
  | start_as(Name)
  | sign_up(Name)
  | appoint(by: Name, whom: Name)
  | dismiss(by: Name, whom: Name)
  | crash

type Steps = List<Step> where it.size <= 16

// The client keeps the first token that it got.
type Account { client: TestClient, standing: Standing }

type Staff { accounts: Map<Name, Account> = Map(), managers_added: Int = 0 }

fn Staff.outcome_of_change(self, by: Standing, whom: Name) -> Str {
  :manager(added) = by else return "403 forbidden"
  match @accounts.get(whom)?.standing {
    none => "404 not_found"
    some(:manager(other_added)) if other_added >= added => "403 outranked"
    else => "204"
  }
}

// Sends the change, and checks its reply.
fn Staff.change(edit self, by: Name, whom: Name, is_appointed: Bool) {
  sender = @accounts.get(by) else return
  expected = copy @outcome_of_change(sender.standing, whom)
  reply = if is_appointed {
    appoint(sender.client, whom.name)
  } else {
    dismiss(sender.client, whom.name)
  }

  expect outcome(reply) == expected
  if expected == "204" and edit @accounts.get(whom) is some(account) {
    account.standing = if is_appointed { :watchmaker } else { :customer }
  }
}

fn Staff.take(edit self, step: Step) {
  match step {
    :start_as(name) => {
      client = start_as(name.name)
      if @accounts.has(name) { return }
      @managers_added += 1
      @accounts[name] = Account { client, standing: :manager(@managers_added) }
    }
    :sign_up(name) => {
      if @accounts.has(name) { return }
      @accounts[name] = Account { client: sign_up(name.name), standing: :customer }
    }
    :appoint(by, whom) => @change(by, whom, true)
    :dismiss(by, whom) => @change(by, whom, false)
    :crash => {
      kill()
      start([])
    }
  }
}

// Everyone tries to read Ann's repair, and to dismiss someone who has no account, which tells a
// manager from the others and changes nothing. They also try to list the staff.
fn Staff.compare(self, repair: Str) {
  var staff = List<(Text, Bool)>()
  for name, account in @accounts {
    if account.standing is not :customer {
      staff.push((copy name.name, account.standing is :manager(_)))
    }
  }

  var managers = 0
  for _, account in @accounts {
    (read, dismissal) =
      (account.client.get(repair).status(), dismiss(account.client, "nobody").status())
    match account.standing {
      :customer => expect (read, dismissal) == (404, 403)
      :watchmaker => expect (read, dismissal) == (200, 403)
      :manager(_) => expect (read, dismissal) == (200, 404)
    }

    if dismissal == 404 {
      managers += 1
      expect shop.staff(account.client).map(((name, role)) => (copy name, role > 1))
        == staff.sorted()
    } else {
      expect account.client.get("/watchmakers").status() == 403
    }
  }

  expect managers > 0
}

// Begins with `old_managers` from the first releases, and then a start under Meg's name.
fn play(old_managers: [Name], steps: [Step]) {
  shop.with_old_managers(old_managers.map(name => name.name), () => {
    var model = Staff {}
    for name in old_managers {
      model.accounts[name] = Account { client: log_in(name.name), standing: :manager(0) }
    }

    model.take(:start_as(:meg))
    ann = sign_up("ann")
    repair = shop.open_repair(shop.manager(), "ann")
    record = ann.get(repair).body
    for step in steps {
      model.take(step)
      model.compare(repair)
      expect ann.get(repair).body == record
    }
  })
}

type OldCount = Int where 0 <= it <= 2

test "whoever is added, appointed or dismissed, each may do just what a plain model says" (
  old_count: OldCount,
  steps: Steps,
) with scenarios {
  set_time_limit(120s)
  play(Name.all.first_items(old_count), steps)
}

// Random steps seldom have several managers at once, so this tries every pair of four.
test "any manager can dismiss or demote each earlier one, and no other" with scenarios {
  set_time_limit(120s)
  (by, whom) = (each(Name.all), each(Name.all))
  change = each(Step.appoint(by, whom), :dismiss(by, whom))
  play(Name.all.first_items(each(0, 2)), Name.all.map(name => Step.start_as(name)) + [change])
}

// This finds the routes by itself, including any that are added.
test "a dismissed manager gets what a customer gets from every route" with scenarios {
  with_server(() => {
    (meg, bo, _) = (shop.manager(), sign_up("bo"), sign_up("ann"))
    repair = shop.open_repair(meg, "ann")
    expect shop.quote(meg, repair, [("clean", 200)]).status() == 201
    expect shop.remove(meg, repair, "dial").status() == 201
    expect outcome(dismiss(start_as("nora"), "meg")) == "204"
    for (method, pattern) in scenarios.served_routes() {
      if pattern == "/logout" { continue }  // It would end the tokens, so it comes last.
      path = pattern.replace("/repairs/:id", repair).replace(":number", "1").replace(":name", "ann")
      body = if path.ends_with("/consent") { `{"shop_may_keep":true}` } else { "" }
      (hers, his) = (meg.call(method, path, body), bo.call(method, path, body))
      expect (hers.status(), hers.body) == (his.status(), his.body)
    }

    expect meg.post("/logout", "").status() == bo.post("/logout", "").status()
  })
}
