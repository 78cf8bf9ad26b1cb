// The watch leaving the shop.
import ./stamp { Stamp }
import ./words { Explanation, Label }

pub data Handover {
  collected_by: Label,
  explanation: Explanation?,
  balance_cents: Int,  // what was owed at that moment
  recorded: Stamp,
}
