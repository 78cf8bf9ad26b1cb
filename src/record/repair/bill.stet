// Charging for work, and taking a charge off the bill.
part of repair

pub fn Repair.bill(self) -> Int {
  claim result == work.bill(@work)

  @work.sum(entry => entry.billed())
}

fn Repair.billed_for(self, item: Str) -> Int {
  @work.sum(entry => if entry.item == item { entry.billed() } else { 0 })
}

pub fn Repair.record_work(
  edit self,
  take item: Label,
  charge_cents: Cents,
  take note: Note,
  take recorded: Stamp,
) {
  // Work that the owner agreed to is never refused, whatever revision is waiting.
  claim succeeds
    == (old @closed is none and old @work.size < 500 and allows(old self, old item, charge_cents))
  claim if succeeds { @bill() == (old self).bill() + charge_cents }
  claim if succeeds {
    @work
      == old @work + [
        Work { item: old item, charge_cents, note: old note, recorded: old recorded, voided: none },
      ]
  }

  claim self == Repair { ..old self, work: @work }

  @check_open()
  if @work.size >= work.max_entries { fail Refusal.record_full }
  agreed = @estimates[@agreed_at else fail Refusal.no_accepted_estimate]
  if not agreed.lists(item) { fail Refusal.not_on_estimate }
  if @bill() + charge_cents > agreed.total() { fail Refusal.over_estimate }

  item_total = @billed_for(item) + charge_cents
  if agreed.lines.any(line => line.item == item and item_total > line.price_cents) {
    fail Refusal.over_item_price
  }

  @work.push(Work { item, charge_cents, note, recorded })
}

pub fn Repair.void_work(
  edit self,
  at: Int,
  take explanation: Explanation,
  is_by_manager: Bool,
  take recorded: Stamp,
) {
  // Any charge can be taken off the bill, though it takes a manager once the repair is closed. No
  // other goes with it.
  claim succeeds
    == ((old @closed is none or is_by_manager)
      and old @work.get(at) is some(was)
      and was.voided is none)
  claim if succeeds { @bill() == (old self).bill() - (old @work)[at].charge_cents }
  claim if succeeds {
    @work[at].voided == Voiding { explanation: old explanation, recorded: old recorded }
  }

  claim @work.size == old @work.size and every other in 0..@work.size {
    (succeeds and other == at) or @work[other] == (old @work)[other]
  }

  claim self == Repair { ..old self, work: @work }

  if not is_by_manager { @check_open() }
  entry = @work.get(at) else fail Refusal.not_found
  if entry.voided is not none { fail Refusal.already_voided }
  @work[at].voided = Voiding { explanation, recorded }
}
