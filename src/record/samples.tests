// Plain values for the tests that need no server.
import ./repair { Repair }
import ./stamp { Person, Stamp }

pub fn by(name: Str) -> Stamp { Stamp { by: Person { id: name, name }, at: Moment.epoch() } }

// A repair that Walt, a watchmaker, has just opened.
pub fn repair_of(owner: Str) -> Repair { Repair(by(owner).by, "Omega", by("walt")) }
