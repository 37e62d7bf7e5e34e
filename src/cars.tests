import ./samples { damp, dry, small_kiln, thick, thin }

fn loaded(waiting: [CheckedPot], leader: Pot = thin("a")) -> Text {
  next_car(small_kiln(), leader, waiting).ids().join(" ")
}

test "the leader chooses the band" {
  expect loaded([dry(thin("a")), dry(thick("b")), dry(thin("c"))]) == "a c"
  expect loaded([damp(thin("a")), dry(thick("b")), dry(thin("c"))], thick("b")) == "b"
}

test "a car is empty when nothing is ready" {
  expect loaded([]) == ""
  expect loaded([damp(thin("a")), dry(thin("b", 101))]) == ""
}

test "a car is filled to its limits, past pots that don't fit" {
  expect loaded([dry(thin("a", 60)), dry(thin("b", 40.001)), dry(thin("c", 40))]) == "a c"
  expect loaded([dry(thin("a", 1, 600)), dry(thin("b", 1, 401)), dry(thin("c", 1, 400))]) == "a c"
}

test "the largest sizes don't overflow" {
  kiln = Kiln { ..small_kiln(), car_floor_cm2: Int.max_value() }
  huge = [dry(thin("a", 1, Int.max_value())), dry(thin("b", 1, Int.max_value()))]
  expect next_car(kiln, thin("a"), huge).ids() == ["a"]
}
