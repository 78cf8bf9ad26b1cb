// One story of slips at the counter, and how each is refused or put right. Each part goes on from
// the one before.
import server/scenarios { TestClient }
import ./shop { charge, outcome }

type People { walt: TestClient, ann: TestClient }

fn People.answer_with_a_condition(self, a: Str) {
  _ = shop.quote(@walt, a, [("Service", 40_000), ("Polish", 8_000)])
  (accept, decline) = ("{a}/estimates/1/accept", "{a}/estimates/1/decline")
  for body in [`{"note":"Service only. Do not polish."}`, `{"accept":false}`] {
    expect outcome(@ann.post(accept, body)) == "400 unknown_name"
  }

  expect outcome(@ann.post(decline, `{"note":"Too dear"}`)) == "400 unknown_name"
  expect @ann.post(accept, "Do not polish", :text).status() == 400
  expect @ann.get(a).text_at("estimates.0.status") == "awaiting_answer"
  expect outcome(charge(@walt, a, "Polish", 8_000)) == "409 no_accepted_estimate"
  expect @ann.post(accept, `{}`).status() == 200
}

fn People.settle_parts_with_a_note(self, a: Str) {
  _ = (shop.remove(@walt, a, "Dial"), shop.remove(@walt, a, "Crown"))
  expect shop.consent(@ann, a, 1, true).status() == 200
  paths = ["{a}/parts/1/keep", "{a}/parts/2/return"]
  for path in paths { expect @walt.post(path, `{"note":"Posted"}`).status() == 400 }
  for at in 0..2 { expect @ann.get(a).text_at("parts.{at}.status") == "held" }
  for path in paths { expect @walt.post(path, "").status() == 200 }
}

test "slips in answers, parts and money are refused or put right" with scenarios {
  shop.with_server(() => {
    (walt, ann) = (shop.hire("walt"), shop.sign_up("ann"))
    people = People { walt, ann }

    a = shop.open_repair(walt, "ann")
    people.answer_with_a_condition(a)
    people.settle_parts_with_a_note(a)
  })
}
