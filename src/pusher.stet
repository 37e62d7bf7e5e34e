// The controller that loads a car and pushes it in, which is an HTTP service. Pushes are numbered,
// and it makes each one only once, so an order can be sent again when its answer was lost.
import json { Json }
import web
import ./tunnel { Order }

pub type Pusher { api: web.Client }

// Both what's asked for, and the answer, which is the latest push that has finished.
pub data Push { number: Int, pots: List<Text> }

pub Push is Json

// `out_of_step` means that the tunnel doesn't hold what the journal says that it does.
pub type Progress = finished | still_moving | out_of_step(latest: Int)

pub fn Pusher.new(url: Url) -> Pusher { Pusher { api: web.Client { site: web.site(url) } } }

pub fn Pusher.send(self, order: Order) -> Progress {
  wanted = Push { number: order.number, pots: order.pots.map(id => "{id}") }
  latest = @put(wanted)
  if latest.number == wanted.number and latest.pots.sorted() == wanted.pots.sorted() {
    return :finished
  }

  if latest.number == wanted.number - 1 { :still_moving } else { :out_of_step(latest.number) }
}

// Asks with the number 0, which never comes next. The number of the journal's last push wouldn't
// do, since a pusher that's one behind would make that push.
pub fn Pusher.latest(self) -> Push {
  claim before Pusher.put(_, push) { push.number == 0 }

  @put(Push { number: 0, pots: [] })
}

fn Pusher.put(self, push: Push) -> Push {
  request = web.Request { method: "PUT", body: :json(json.encode(push)) }
  @api.request("/push", request).parse_json<Push>()
}
