// Tests of the whole server. Each finds the routes by itself, including any that are added.
import server/access_test { Customer }
import server/request_search
import server/scenarios
import ./shop { manager, open_repair, sign_up, with_server }

fn set_up_customer(name: Str) -> Customer {
  (owner, meg) = (sign_up(name), manager())
  _ = open_repair(meg, name)
  Customer { people: [owner], staff: [meg], staff_only: ["POST /repairs"] }
}

test "each route keeps customers apart" with scenarios {
  set_time_limit(5m)
  access_test.run(with_server, set_up_customer)
}

// This fails if a request breaks a rule in state.stet, causes a panic or gets a 500.
test "no sequence of requests breaks a rule" (seed: request_search.Seed) with scenarios {
  request_search.run(with_server, seed, set_up_customer)
}
