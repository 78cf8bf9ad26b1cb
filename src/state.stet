// The stored data, and the rules that every change to it has to pass.
import server/private_rows { Private }
import server/saved_state { Tx }
import server/store
import ./record/repair { Repair }
import ./roles

pub data RepairIndexes { owner: store.Index<Text> }

pub RepairIndexes is store.Indexes<Text, Private<Repair>> {
  fn add_keys(edit self, _id: Text, stored: Private<Repair>) { @owner.add(stored.owner) }
}

// A repair is one row, so each rule about it is checked and saved in one step.
pub type State {
  pub repairs: store.Table<Text, Private<Repair>, store.InMemory, RepairIndexes> = store.Table(),
}

pub State is store.Tables

pub const database = saved_state.Database<State>.new()

pub State is saved_state.Stored {
  keeps_members = true

  fn rules(before: State, after: State, edit tx: Tx) {
    State { repairs } = after  // A new table won't compile until it's listed here.

    stays_with_owner = repairs.all_changes(before.repairs, (_, was, now) => {
      was is none or was?.owner == now?.owner
    })

    tx.guard_rule("a repair is never removed, or given to someone else", stays_with_owner)

    opened_by_shop = repairs.all_changes(before.repairs, (_, was, _) => {
      was is not none or tx.role >= roles.watchmaker
    })

    tx.guard_rule("only a watchmaker opens a repair", opened_by_shop)
  }
}
