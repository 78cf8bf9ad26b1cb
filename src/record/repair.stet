// The record of one watch's repair. Only the methods here can change it.
import server/store
import ./stamp { Person, Stamp }
import ./words { Label }

pub type Repair {
  pub readonly owner: Person,
  pub readonly watch: Label,
  pub readonly opened: Stamp,
}

pub Repair is store.Row
pub Repair is Equal

pub fn Repair.new(take owner: Person, take watch: Label, take opened: Stamp) -> Repair {
  Repair { owner, watch, opened }
}
