// The JSON that more than one script sends or reads.
import json { Json }

pub data Opened is Json { id: Text }
pub data Line is Json { item: Text, kind: Text, price_cents: Int }

pub fn new_repair(customer: Str, watch: Str) -> Text {
  json.object().put("customer", customer).put("watch", watch).finish()
}

pub fn consent(may_keep: Bool) -> Text { json.object().put("shop_may_keep", may_keep).finish() }
