// Why a repair refuses a change. A client gets the case's name as the error's code.

pub table Refusal  | status: u16 | message: Literal {
  not_found        | 404         | "This repair has no entry with that number."
  not_owner        | 403         | "Only the watch's owner can decide that."
  record_full      | 409         | "This repair has no room for more of those."
  already_answered | 409         | "That estimate has been answered."
  superseded       | 409         | "A newer estimate has replaced that one."
}
