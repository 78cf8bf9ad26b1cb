// A member's role. Each includes those below it, and everyone signs up as a customer.

pub const customer = 0
pub const watchmaker = 1
pub const manager = 2
