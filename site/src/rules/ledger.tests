test "a portion takes its weight with it, and only once" {
  var ledger = Ledger([8, 16, 24])
  expect (ledger.in_curd, ledger.in_whey, ledger.in_milk) == (0, 48, 48)

  ledger.put(1, :curd)
  ledger.put(1, :curd)
  ledger.put(2, :curd)
  expect (ledger.in_curd, ledger.in_whey) == (40, 8)

  ledger.put(1, :whey)
  expect (ledger.in_curd, ledger.in_whey) == (24, 24)
  expect ledger.is_in_curd(2) and not ledger.is_in_curd(1)
}
