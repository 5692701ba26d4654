test "an allowance is used up once all of it is spent, and stays so" {
  var allowance = Allowance.of(5)
  allowance.spend(4)
  expect not allowance.is_used_up()
  allowance.spend(each(1, Int.max_value()))
  expect allowance.is_used_up()
  allowance.spend(Int.max_value())
  expect allowance.is_used_up()
}
