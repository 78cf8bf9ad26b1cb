// A charge, a payment or a refund that's voided no longer counts, but stays on the record.
import ./stamp { Stamp }
import ./words { Explanation }

pub data Voiding { explanation: Explanation, recorded: Stamp }
