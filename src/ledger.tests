test "a section waits for those before it, even while one is redone" {
  var ledger = Ledger.new()
  ledger.enter(2, Finding { start: 20, end: 25, reads: 1, fault: :no_plus })
  ledger.enter(1, Finding { start: each<Size?>(none, 9, 11), end: 20, reads: 7, fault: :truncated })
  expect not ledger.has_ruling(1)

  ledger.enter(0, Finding { start: 0, end: 10, reads: 2, unassigned_bytes: 5 })
  expect ledger.take_ruling(0) == :accepted(0) and ledger.take_ruling(0) is none
  expect ledger.take_ruling(1) == :redo(10) and not ledger.has_ruling(2)

  ledger.enter(1, Finding { start: 10, end: 20, reads: 3 })
  expect ledger.take_ruling(1) == :accepted(5)
  expect ledger.take_ruling(2) == :bad(BadRead { number: 7, fault: :no_plus })
}
