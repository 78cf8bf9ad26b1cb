// Removing original parts, and accounting for them.
part of repair

const max_parts = 500

// This needs no estimate: a part that's out of the watch has to be on the record, whyever it's out.
pub fn Repair.record_removal(edit self, take description: Label, take removed: Stamp) {
  // A removed part always gets on the record, as held by the shop and with no consent.
  claim succeeds == (old @closed is none and old @parts.size < 500)
  claim if succeeds {
    @parts
      == old @parts + [
        Part { description: old description, removed: old removed, consent: none, settled: none },
      ]
  }

  claim self == Repair { ..old self, parts: @parts }

  @check_open()
  if @parts.size >= max_parts { fail Refusal.record_full }
  @parts.push(Part { description, removed })
}

// The owner may change their mind until the part is settled.
pub fn Repair.set_consent(edit self, at: Int, shop_may_keep: Bool, take given: Stamp) {
  // Giving or withdrawing consent is never refused while the shop holds the part, and is stored as
  // it was given.
  claim succeeds == (is_held(old self, at) and (old given).by.id == @owner.id)
  claim if succeeds {
    @parts[at] == Part { ..(old @parts)[at], consent: Consent { shop_may_keep, given: old given } }
  }

  // It's for that one part, and agrees to nothing else.
  claim self == Repair { ..old self, parts: @parts }
  claim @parts.size == old @parts.size and every other in 0..@parts.size {
    (succeeds and other == at) or @parts[other] == (old @parts)[other]
  }

  @check_open()
  if given.by.id != @owner.id { fail Refusal.not_owner }
  part = @parts.get(at) else fail Refusal.not_found
  if part.settled is not none { fail Refusal.already_settled }
  @parts[at].consent = Consent { shop_may_keep, given }
}

pub fn Repair.settle_part(edit self, at: Int, take fate: Fate, take recorded: Stamp) {
  // A part that the shop holds can always be accounted for, and that accounts for no other.
  claim succeeds
    == (is_held(old self, at)
      and (old fate is not :kept or (old @parts)[at].consent?.shop_may_keep == true))
  claim if succeeds {
    @parts[at]
      == Part { ..(old @parts)[at], settled: Settlement { fate: old fate, recorded: old recorded } }
  }

  claim @parts.size == old @parts.size and every other in 0..@parts.size {
    (succeeds and other == at) or @parts[other] == (old @parts)[other]
  }

  claim self == Repair { ..old self, parts: @parts }

  @check_open()
  part = @parts.get(at) else fail Refusal.not_found
  if part.settled is not none { fail Refusal.already_settled }
  if fate is :kept and part.consent?.shop_may_keep != true { fail Refusal.no_consent }
  @parts[at].settled = Settlement { fate, recorded }
}
