// Plain values for the tests that need no server.
import ./closing { Closing }
import ./estimate { Line }
import ./repair { Repair }
import ./stamp { Person, Stamp }
import ./words
import ./part
import ./payment

// The stamp of a fake change, which has no accounts to find a name in.
pub fn by(id: Str) -> Stamp { Stamp { by: Person { id, name: "" }, at: Moment.epoch() } }

// A repair that Walt, a watchmaker, has just opened.
pub fn repair_of(owner: Str) -> Repair { Repair(by(owner).by, "Omega", by("walt")) }

// Ann's repair, with an estimate for a cleaning that awaits her answer.
pub fn quoted(price_cents: estimate.Cents = 200, note: words.Note = "") -> Repair {
  var repair = repair_of("ann")
  repair.write_estimate([Line { item: "clean", kind: :task, price_cents }], note, by("walt"))
  repair
}

pub fn answered(decision: estimate.Decision) -> Repair {
  var repair = quoted()
  repair.answer(0, decision, by("ann"))
  repair
}

pub fn charged(cents: estimate.Cents) -> Repair {
  var repair = answered(:accepted)
  repair.record_work("clean", cents, "", by("walt"))
  repair
}

pub fn paid(take repair: Repair, cents: payment.Amount, kind: payment.Kind = :payment) -> Repair {
  repair.record_payment(kind, cents, :cash, "", by("walt"))
  repair
}

pub fn ended(take repair: Repair) -> Repair {
  repair.close(Closing { outcome: :completed, note: "", recorded: by("walt") })
  repair
}

// Hands the watch over as a manager could, whoever's stamp it has.
pub fn gone(take repair: Repair, user: Str = "walt", why: words.Explanation? = none) -> Repair {
  repair.hand_over("Ann", why, true, by(user))
  repair
}

pub fn with_part_out(description: words.Label = "crown") -> Repair {
  var repair = repair_of("ann")
  repair.record_removal(description, by("walt"))
  repair
}

pub fn settled(fate: part.Fate) -> Repair {
  var repair = with_part_out()
  repair.settle_part(0, fate, by("walt"))
  repair
}
