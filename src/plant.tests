// A fake meter and pusher, with the tunnel of samples.small_kiln. It holds the spec's rules in its
// own terms, shares no code with the program, and fails the test as soon as one is broken.
import json
import server/scenarios { FakeResponse, PeerRequest, Peers }

// The pot fails its first `damp_checks` checks.
pub data RealPot { kg: Int = 10, cm2: Int = 100, is_thick: Bool = false, damp_checks: Int = 0 }

const thin_needs = [10s, 10s, 20s, 10s]
const thick_needs = [30s, 30s, 20s, 40s]

pub shared type Plant {
  pub pots: Map<Text, RealPot> = Map(),
  pub passed: Set<Text> = Set(),
  pub entered: Set<Text> = Set(),
  pub cars: List<List<Text>> = [],  // every car that has gone in, oldest first
  pub stays: List<Duration> = [],   // how long the train stood between pushes
  pub push_time: Duration = 0s,
  pub stops_at: MonotonicTime = MonotonicTime.distant_past(),
}

pub Plant is Peers {
  fn respond(edit self, request: PeerRequest) -> FakeResponse {
    match request.route {
      ["POST", "checks"] if request.peer == "meter" => @check(request.text_at("pot"))
      ["PUT", "push"] if request.peer == "pusher" => {
        if request.int_at("number") == @cars.size + 1 {
          @push(List.filled_by(request.int_at("pots.size"), i => request.text_at("pots.{i}")))
        }

        @latest_finished()
      }
      else => FakeResponse { status: 404 }
    }
  }
}

fn Plant.check(edit self, id: Str) -> FakeResponse {
  edit pot = @pots.get(id) else return FakeResponse { status: 404 }
  is_damp = pot.damp_checks > 0
  if is_damp { pot.damp_checks -= 1 } else { @passed.add(id) }
  percent = if is_damp { 3 } else { 2 }
  FakeResponse { body: json.object().put("pot", id).put("moisture_percent", percent).finish() }
}

fn Plant.push(edit self, take car: List<Text>) {
  stood = Clock.monotonic() - @stops_at
  for position, inside in @cars.last_items(4).reversed() {
    for id in inside {
      needs = if @pots[id].is_thick { thick_needs } else { thin_needs }
      expect stood >= needs[position]
    }
  }

  expect car.sum(id => @pots[id].kg) <= 100 and car.sum(id => @pots[id].cm2) <= 1000
  for id in car {
    expect @passed.has(id) and not @entered.has(id)
    expect @pots[id].is_thick == @pots[car[0]].is_thick
    @entered.add(id)
  }

  if not @cars.is_empty() { @stays.push(stood) }
  @cars.push(car)
  @stops_at = Clock.monotonic() + @push_time
}

fn Plant.latest_finished(self) -> FakeResponse {
  number = if Clock.monotonic() < @stops_at { @cars.size - 1 } else { @cars.size }
  pots: List<Text> = if number == 0 { [] } else { @cars[number - 1] }
  FakeResponse { body: json.object().put("number", number).put("pots", pots).finish() }
}

// Lists the cars that have gone in, as in "a+b c - -", where "-" is an empty one.
pub fn Plant.train(self) -> Text {
  @cars.map(car => if car.is_empty() { "-" } else { car.join("+") }).join(" ")
}
