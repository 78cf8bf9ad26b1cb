// Who did something, and when.

pub data Person { id: Text, name: Text }
pub data Stamp { by: Person, at: Moment }
