// The end of the work on a repair.
import ./stamp { Stamp }
import ./words { Note }

// The same rules hold however a repair ends. An owner who can't be reached has consented to
// nothing.
pub type Outcome = completed | canceled | abandoned

pub data Closing { outcome: Outcome, note: Note, recorded: Stamp }
