import ./samples { damp, dry, small_kiln, thick, thin }

fn Tunnel.push(edit self, load: [CheckedPot]) -> Car {
  @order_push(load, @pace())
  @confirm_push()
}

test "the most delicate load sets the pace, and cars come out in order" {
  var tunnel = Tunnel(small_kiln()), paces = List<Duration>(), out = List<Text>()
  loads: List<List<CheckedPot>> = [[dry(thick("a"))], [dry(thin("b"))], [], [], [], []]
  for load in loads {
    out.push(tunnel.push(load).ids().join(" "))
    paces.push(tunnel.pace())
  }

  expect paces == [30s, 30s, 20s, 40s, 10s, 0s]
  expect out == ["", "", "", "", "a", "b"]
  expect tunnel.is_empty() and tunnel.pushes == 6
}

test "a push is refused a moment too soon, or while another is under way" {
  var tunnel = Tunnel(small_kiln())
  _ = tunnel.push([dry(thick("a"))])
  expect tunnel.order_push([], 30s - 1us) fails :too_soon
  expect tunnel.confirm_push() fails :no_push_ordered
  expect tunnel.open_order() is none

  tunnel.order_push([dry(thin("b"))], 30s)
  expect tunnel.open_order() == Order { number: 2, pots: ["b"] }
  expect tunnel.order_push([], 1h) fails :push_under_way
}

test "a damp pot or an overloaded car is refused" {
  var tunnel = Tunnel(small_kiln())
  second = each(damp(thin("b")), dry(thin("b", 90.001)), dry(thin("b", 1, 901)))
  expect tunnel.order_push([dry(thin("a")), second], 1h) fails :unsafe_car
}

test "the kiln can only be changed while it's empty, and pushes keep their numbers" {
  var tunnel = Tunnel(small_kiln())
  smaller = Kiln { ..small_kiln(), car_weight_kg: 5 }
  _ = tunnel.push([dry(thin("a"))])
  expect tunnel.change_kiln(smaller) fails :not_empty
  for _ in 0..4 { _ = tunnel.push([]) }
  tunnel.change_kiln(smaller)
  expect tunnel.kiln == smaller and tunnel.pushes == 5
}

test "new holds leave the cars where they are, unless another setting changes with them" {
  var tunnel = Tunnel(small_kiln())
  held = Kiln { ..small_kiln(), hold_pushes: [0, 3] }
  _ = tunnel.push([dry(thin("a"))])
  tunnel.order_push([dry(thin("b"))], 1h)
  expect tunnel.change_kiln(Kiln { ..held, gather_seconds: 6s }) fails :not_empty
  tunnel.change_kiln(held)
  expect tunnel.kiln == held and tunnel.carries("a") and tunnel.open_order()?.pots == ["b"]
}
