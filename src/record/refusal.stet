// Why a repair refuses a change. A client gets the case's name as the error's code.

pub table Refusal | status: u16 | message: Literal {
  record_full     | 409         | "This repair has no room for another of those. Close it, and open a new one."
}
