import ./samples { dry, small_kiln, thin }
import ./tunnel { Tunnel }

// Sends push 1, of pots a and b, to a controller that gives this answer.
fn progress(answer: Str) -> Progress {
  var tunnel = Tunnel(small_kiln())
  tunnel.order_push([dry(thin("a")), dry(thin("b"))], 0s)
  order = tunnel.open_order() else panic("a push was just ordered")
  with Http = web.FakeHttp { replies: [web.reply(200, answer)] } {
    Pusher("http://pusher.example").send(order)
  }
}

test "a push has only finished when the controller names its number and its pots" {
  expect progress(`{"number":1,"pots":["b","a"]}`) == :finished
  expect progress(`{"number":0,"pots":[]}`) == :still_moving
  expect progress(`{"number":1,"pots":["a"]}`) == :out_of_step(1)
  expect progress(`{"number":2,"pots":["a","b"]}`) == :out_of_step(2)
  expect progress(`{}`) fails _
}
