import ./samples { answered, by, charged, ended, paid, quoted, repair_of }

test "a repair holds 500 charges and 500 parts, and can still be closed when it's full" {
  var repair = answered(:accepted)
  for at in 0..500 {
    repair.record_work("clean", 0, "", by("walt"))
    repair.record_removal("screw", by("walt"))
    repair.settle_part(at, :returned, by("walt"))
  }

  expect repair.record_work("clean", 0, "", by("walt")) fails :record_full
  expect repair.record_removal("screw", by("walt")) fails :record_full
  repair.close(Closing { outcome: :completed, note: "", recorded: by("walt") })
  expect repair.status() is :closed
}

test "a repair holds 200 payments and refunds together, even if some are voided" {
  var repair = answered(:accepted)
  for _ in 0..100 { repair = paid(paid(repair, 2), 1, :refund) }
  repair.void_payment(0, "A slip.", by("walt"))
  expect paid(repair, 1, each(payment.Kind.all)) fails :record_full
}

// Ann's closed repair, with a refund of 30 due.
fn in_credit() -> Repair { ended(paid(charged(10), 40)) }

// Returns what's been paid on each repair after the move.
fn paid_after_move(take from: Repair, take to: Repair) -> (Int, Int) {
  _ = from.move_credit(edit to, Move { from_id: "1", to_id: "2" }, by("walt"))
  (from.paid(), to.paid())
}

// Adds voided refunds until the repair has this many entries.
fn padded(take repair: Repair, entries: Int) -> Repair {
  for at in repair.payments.size..entries {
    repair = paid(repair, 1, :refund)
    repair.void_payment(at, "A slip.", by("walt"))
  }

  repair
}

test "a moved credit may reach the accepted estimate or the final bill, and not a cent more" {
  expect paid_after_move(in_credit(), paid(answered(:accepted), 170)) == (10, 200)
  expect paid_after_move(in_credit(), paid(answered(:accepted), 171)) fails :overpayment
  expect paid_after_move(in_credit(), ended(charged(30))) == (10, 30)
  expect paid_after_move(in_credit(), ended(charged(29))) fails :overpayment
  expect paid_after_move(
    in_credit(),
    each(quoted(), answered(:declined), in_credit()),
  ) fails :overpayment
}

test "a move needs room for an entry on both repairs" {
  part_paid = paid(answered(:accepted), 1)
  expect paid_after_move(padded(in_credit(), 199), padded(part_paid, 199)) == (10, 31)
  expect paid_after_move(padded(in_credit(), 200), part_paid) fails :record_full
  expect paid_after_move(in_credit(), padded(part_paid, 200)) fails :record_full
}

test "a move is refused for the first reason that applies" {
  (bos, full) = (repair_of("bo"), padded(in_credit(), 200))
  expect paid_after_move(each(charged(10), paid(charged(10), 40)), bos) fails :bill_not_final
  expect paid_after_move(ended(paid(charged(10), each(9, 10))), bos) fails :no_credit
  expect paid_after_move(full, bos) fails :different_owner
  expect paid_after_move(full, in_credit()) fails :record_full
  expect paid_after_move(in_credit(), full) fails :record_full
}

test "the largest credit that fits an entry is moved, and a larger one is an overpayment" {
  most = 1_000_000_000_000
  var dearest = repair_of("ann")
  lines =
    List.filled_by(100, at => Line { item: "jewel {at}", kind: :part, price_cents: most / 100 })
  dearest.write_estimate(lines, "", by("walt"))
  dearest.answer(0, :accepted, by("ann"))

  var prepaid = ended(paid(paid(paid(dearest, most), 1, :refund), 1))
  expect paid_after_move(prepaid, dearest) == (0, most)
  prepaid.void_payment(1, "A slip.", by("walt"))
  expect paid_after_move(prepaid, dearest) fails :overpayment
}
