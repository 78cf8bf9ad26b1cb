// An original part that was taken out of the watch.
import ./stamp { Stamp }
import ./words { Explanation, Label }

// A part that's put back in the watch counts as returned.
pub type Fate = returned | kept | written_off(Explanation)

pub data Settlement { fate: Fate, recorded: Stamp }

// The owner's latest word on whether the shop may keep a part.
pub data Consent { shop_may_keep: Bool, given: Stamp }

pub data Part {
  description: Label,
  removed: Stamp,
  consent: Consent? = none,
  settled: Settlement? = none,
}
