// A member's role. Each includes those below it, and everyone signs up as a customer.
// A proof only knows that `Staff` are above 0, so the store's rules need `watchmaker` to be 1.

pub const customer = 0
pub const watchmaker = 1
pub const manager = 2
