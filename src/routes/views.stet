// What clients are sent. The shop and the owner see the same record.
import json { Json }
import ../record/repair { Repair }
import ../record/stamp { Stamp }

pub data StampView is Json { by: Text, at: Moment }

fn of_stamp(stamp: Stamp) -> StampView { StampView { by: stamp.by.name, at: stamp.at } }

pub data Summary is Json { id: Text, customer: Text, watch: Text, opened: StampView }

pub fn summary(id: Str, repair: Repair) -> Summary {
  Summary { id, customer: repair.owner.name, watch: repair.watch, opened: of_stamp(repair.opened) }
}
