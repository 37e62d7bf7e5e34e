import ./samples { damp, dry, small_kiln, thin }

fn loaded(offered: [CheckedPot]) -> Text { fill(small_kiln(), offered).ids().join(" ") }

test "a car is empty when nothing is ready" {
  expect loaded([]) == ""
  expect loaded([damp(thin("a")), dry(thin("b", 101))]) == ""
}

test "a car is filled to its limits, past pots that don't fit" {
  expect loaded([dry(thin("a", 60)), dry(thin("b", 40.001)), dry(thin("c", 40))]) == "a c"
  expect loaded([dry(thin("a", 1, 600)), dry(thin("b", 1, 401)), dry(thin("c", 1, 400))]) == "a c"
}

test "the largest sizes don't overflow" {
  kiln = Kiln { ..small_kiln(), car_floor_cm2: Int.max_value() }
  huge = [dry(thin("a", 1, Int.max_value())), dry(thin("b", 1, Int.max_value()))]
  expect fill(kiln, huge).ids() == ["a"]
}
