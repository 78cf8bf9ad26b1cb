// Steps that the scenes share. A scene runs the real server on a simulated network, disk and clock.
import json
import server/members
import server/saved_state
import server/scenarios { Reply, TestClient, anonymous, as_user, start }
import ./main
import ./state { database }

pub fn with_server(scene: fn()) {
  scenarios.run(main.main, settings: ["MANAGER_NAME=meg", "MANAGER_PASSWORD=meg password"], scene)
}

// Adds the manager in the settings as the first releases did, which gave every one of them role 2.
fn first_release(_program: Str) -> u8 {
  {
    with saved_state.Store = database.open() {
      members.add_admin_from_env("MANAGER_NAME", "MANAGER_PASSWORD", database, role: 2)
    }
  } catch _ {
    return 1
  }

  0
}

// Runs the scene on data that one of the first releases wrote, with these managers.
pub fn with_old_managers(names: [Text], scene: fn()) {
  scenarios.run(main.main, autostart: false, other_programs: first_release, () => {
    for name in names {
      settings = "DATA=data MANAGER_NAME={name} 'MANAGER_PASSWORD={name} password'"
      expect scenarios.run_command(settings, program: "first_release").exit_code == 0
    }

    start([])
    scene()
  })
}

fn login_for(name: Str) -> Text {
  json.object().put("name", name).put("password", "{name} password").finish()
}

pub fn sign_up(name: Str) -> TestClient {
  as_user(name).with_login(anonymous().post("/join", login_for(name)))
}

pub fn log_in(name: Str) -> TestClient {
  as_user(name).with_login(anonymous().post("/login", login_for(name)))
}

pub fn manager() -> TestClient { log_in("meg") }

// Restarts the server with this name in its settings for a manager, and logs them in.
pub fn start_as(name: Str) -> TestClient {
  start(["MANAGER_NAME={name}", "MANAGER_PASSWORD={name} password"])
  log_in(name)
}

pub fn appoint(client: TestClient, name: Str) -> Reply { client.put("/watchmakers/{name}", "") }

pub fn dismiss(client: TestClient, name: Str) -> Reply { client.delete("/watchmakers/{name}") }

data Watchmaker { name: Text, role: Int }
data StaffList is json.Json { watchmakers: List<Watchmaker> }

// The staff as this manager reads them, each with their role, in order of name.
pub fn staff(client: TestClient) -> List<(Text, Int)> {
  listed = json.decode_strict<StaffList>(client.get("/watchmakers").body).watchmakers
  listed.map(watchmaker => (copy watchmaker.name, watchmaker.role)).sorted()
}

pub fn hire(name: Str) -> TestClient {
  watchmaker = sign_up(name)
  expect manager().put("/watchmakers/{name}", "").status() == 204
  watchmaker
}

// Returns the new repair's path.
pub fn open_repair(watchmaker: TestClient, customer: Str) -> Text {
  body = json.object().put("customer", customer).put("watch", "{customer}'s Omega").finish()
  "/repairs/{watchmaker.post("/repairs", body).text_at("id")}"
}

data Task is json.Json { item: Text, kind: Text = "task", price_cents: Int }

// Writes an estimate with these items and prices.
pub fn quote(watchmaker: TestClient, repair: Str, prices: [(Text, Int)]) -> Reply {
  lines = prices.map(((item, price_cents)) => Task { item, price_cents })
  watchmaker.post("{repair}/estimates", json.object().put("lines", lines).finish())
}

pub fn accept(client: TestClient, repair: Str, number: Int) -> Reply {
  client.post("{repair}/estimates/{number}/accept", "")
}

pub fn decline(client: TestClient, repair: Str, number: Int) -> Reply {
  client.post("{repair}/estimates/{number}/decline", "")
}

pub fn charge(watchmaker: TestClient, repair: Str, item: Str, cents: Int) -> Reply {
  watchmaker.post(
    "{repair}/work",
    json.object().put("item", item).put("charge_cents", cents).finish(),
  )
}

pub fn void(
  watchmaker: TestClient,
  repair: Str,
  number: Int,
  why: Str = "Entered twice.",
) -> Reply {
  watchmaker.post("{repair}/work/{number}/void", json.object().put("explanation", why).finish())
}

pub fn remove(watchmaker: TestClient, repair: Str, part: Str) -> Reply {
  watchmaker.post("{repair}/parts", json.object().put("description", part).finish())
}

pub fn give_back(watchmaker: TestClient, repair: Str, number: Int) -> Reply {
  watchmaker.post("{repair}/parts/{number}/return", "")
}

pub fn write_off(watchmaker: TestClient, repair: Str, number: Int, why: Str) -> Reply {
  watchmaker.post(
    "{repair}/parts/{number}/write-off",
    json.object().put("explanation", why).finish(),
  )
}

pub fn keep(watchmaker: TestClient, repair: Str, number: Int) -> Reply {
  watchmaker.post("{repair}/parts/{number}/keep", "")
}

pub fn consent(client: TestClient, repair: Str, number: Int, may_keep: Bool) -> Reply {
  client.put(
    "{repair}/parts/{number}/consent",
    json.object().put("shop_may_keep", may_keep).finish(),
  )
}

pub fn close(watchmaker: TestClient, repair: Str, ending: Str = "completed") -> Reply {
  watchmaker.post("{repair}/close", json.object().put("outcome", ending).finish())
}

fn payment_body(kind: Str, cents: Int, method: Str) -> Text {
  json.object().put("kind", kind).put("amount_cents", cents).put("method", method).finish()
}

pub fn pay(watchmaker: TestClient, repair: Str, cents: Int, method: Str = "cash") -> Reply {
  watchmaker.post("{repair}/payments", payment_body("payment", cents, method))
}

pub fn refund(watchmaker: TestClient, repair: Str, cents: Int) -> Reply {
  watchmaker.post("{repair}/payments", payment_body("refund", cents, "cash"))
}

pub fn void_payment(
  watchmaker: TestClient,
  repair: Str,
  number: Int,
  why: Str = "Mistyped",
) -> Reply {
  watchmaker.post("{repair}/payments/{number}/void", json.object().put("explanation", why).finish())
}

pub fn id_of(repair: Str) -> Text { repair.trim_prefix("/repairs/") }

pub fn move_credit(watchmaker: TestClient, from: Str, to: Str) -> Reply {
  watchmaker.post("{from}/move-credit", json.object().put("to", id_of(to)).finish())
}

pub fn hand_over(watchmaker: TestClient, repair: Str, why: Str? = none, to: Str = "Ann") -> Reply {
  var body = json.object().put("collected_by", to)
  if why is some(explanation) { body = body.put("explanation", explanation) }
  watchmaker.post("{repair}/handover", body.finish())
}

// Returns the path of a new repair, whose owner has accepted an estimate of these items and prices.
pub fn agreed_repair(watchmaker: TestClient, owner: TestClient, prices: [(Text, Int)]) -> Text {
  repair = open_repair(watchmaker, owner.name)
  _ = quote(watchmaker, repair, prices)
  expect accept(owner, repair, 1).status() == 200
  repair
}

// Gives the scene Ann, Walt, and the path of a repair for which she has accepted these prices.
pub fn with_agreed_repair(prices: [(Text, Int)], scene: fn(TestClient, TestClient, Str)) {
  with_server(() => {
    (ann, walt) = (sign_up("ann"), hire("walt"))
    scene(ann, walt, agreed_repair(walt, ann, prices))
  })
}

// Returns the path of a new repair, with a cleaning that its owner has accepted and is billed for.
pub fn billed_repair(watchmaker: TestClient, owner: TestClient, cents: Int) -> Text {
  repair = agreed_repair(watchmaker, owner, [("clean", cents)])
  expect charge(watchmaker, repair, "clean", cents).status() == 201
  repair
}

// Returns the path of a new repair, which is closed with this bill and one payment.
pub fn closed_repair(
  watchmaker: TestClient,
  owner: TestClient,
  bill: Int,
  paid: Int,
  ending: Str = "completed",
) -> Text {
  repair = agreed_repair(watchmaker, owner, [("Service", max(bill, paid))])
  _ = (pay(watchmaker, repair, paid), charge(watchmaker, repair, "Service", bill))
  expect close(watchmaker, repair, ending).int_at("balance_cents") == bill - paid
  repair
}

// The paths of the repairs on a page of a list.
pub fn listed(client: TestClient, query: Str) -> List<Text> {
  page = client.get("/repairs?{query}")
  List.filled_by(page.int_at("repairs.size"), at => "/repairs/{page.text_at("repairs.{at}.id")}")
}

pub data Money { paid: Int, balance: Int }

// A repair's amounts, as this client reads them.
pub fn money(client: TestClient, repair: Str) -> Money {
  seen = client.get(repair)
  Money { paid: seen.int_at("paid_cents"), balance: seen.int_at("balance_cents") }
}

// A reply's status, and its error code if it has one, as in "409 closed".
pub fn outcome(reply: Reply) -> Text {
  if reply.status() < 400 {
    "{reply.status()}"
  } else {
    "{reply.status()} {reply.text_at("error")}"
  }
}
