// Keeping a part is final, so the shop has to stop before the server runs too short of memory for
// the part's owner to log in and withdraw their consent.
import error
import runtime

// A withdrawal on the largest repair takes up to 22 MiB, and a login 7.
const owners_bytes = 24 << 20

// The runtime stops a request that would take the memory in use past 75% of the limit. The rest is
// a margin, since that can move between an owner's request and the shop's.
const percent_of_limit = 70

pub fn lets_owner_withdraw() -> Bool {
  limit = runtime.read(:memory_limit) else return true

  // A scene only reports the memory that's long-lived, which leaves out running requests.
  in_use = runtime.read(:memory) else runtime.read(:memory_long_lived)
  is_enough(in_use else panic("memory that has a limit is measured"), limit)
}

fn is_enough(in_use: Int, limit: Int) -> Bool {
  in_use + owners_bytes <= limit / 100 * percent_of_limit
}

// This has the code of the library's own 507.
pub fn refusal() -> error.Error {
  refused = error.new(507, "memory is too short to keep a part", code: "memory")
  error.with_client_message(refused, "No part can be kept while the server is short of memory.")
}

expect is_enough(65 << 20, 128 << 20) and not is_enough(66 << 20, 128 << 20)
expect is_enough(1_409 << 20, 2 << 30) and not is_enough(1_410 << 20, 2 << 30)
expect not is_enough(0, 32 << 20)
