// What clients are sent. The shop and the owner see the same record.
import format
import json { Json }
import ../record/estimate { Line }
import ../record/repair { Repair }
import ../record/stamp { Stamp }

pub data StampView is Json { by: Text, at: Moment }

fn of_stamp(stamp: Stamp) -> StampView { StampView { by: stamp.by.name, at: stamp.at } }

pub data Summary is Json { id: Text, customer: Text, watch: Text, opened: StampView }

pub fn summary(id: Str, repair: Repair) -> Summary {
  Summary { id, customer: repair.owner.name, watch: repair.watch, opened: of_stamp(repair.opened) }
}

pub data RepairView is Json { summary: format.Flat<Summary>, estimates: List<EstimateView> }

pub fn of_repair(id: Str, repair: Repair) -> RepairView {
  RepairView {
    summary: format.Flat(summary(id, repair)),
    estimates: List.filled_by(repair.estimates.size, at => of_estimate(repair, at)),
  }
}

pub data EstimateView is Json {
  number: Int,
  lines: List<Line>,
  total_cents: Int,
  note: Text,
  written: StampView,
}

pub fn of_estimate(repair: Repair, at: Int) -> EstimateView {
  estimate = repair.estimates[at]
  EstimateView {
    number: at + 1,
    lines: estimate.lines,
    total_cents: estimate.total(),
    note: estimate.note,
    written: of_stamp(estimate.written),
  }
}
