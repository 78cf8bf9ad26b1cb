// An original part that was taken out of the watch.
import ./stamp { Stamp }
import ./words { Explanation, Label }

// A part that's put back in the watch counts as returned.
pub type Fate = returned | written_off(Explanation)

pub data Settlement { fate: Fate, recorded: Stamp }

pub data Part { description: Label, removed: Stamp, settled: Settlement? = none }
