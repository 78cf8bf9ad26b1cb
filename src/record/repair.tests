import ./samples { answered, by, paid }

test "a repair holds 500 charges and 500 parts, and can still be closed when it's full" {
  var repair = answered(:accepted)
  for at in 0..500 {
    repair.record_work("clean", 0, "", by("walt"))
    repair.record_removal("screw", by("walt"))
    repair.settle_part(at, :returned, by("walt"))
  }

  expect repair.record_work("clean", 0, "", by("walt")) fails :record_full
  expect repair.record_removal("screw", by("walt")) fails :record_full
  repair.close(Closing { outcome: :completed, note: "", recorded: by("walt") })
  expect repair.status() is :closed
}

test "a repair holds 200 payments and refunds together, even if some are voided" {
  var repair = answered(:accepted)
  for _ in 0..100 { repair = paid(paid(repair, 2), 1, :refund) }
  repair.void_payment(0, "A slip.", by("walt"))
  expect paid(repair, 1, each(payment.Kind.all)) fails :record_full
}
