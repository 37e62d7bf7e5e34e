// A fake meter, pusher and tunnel. It holds the spec's rules in its own terms, shares no code with
// the program, and fails the test as soon as one is broken.
import json
import server/scenarios { FakeResponse, PeerRequest, Peers }

// The pot fails its next `damp_checks` checks.
pub data RealPot { kg: Int = 10, cm2: Int = 100, wall_mm: Int = 15, damp_checks: Int = 0 }

// `needs` has a time for each of the kiln's `walls_mm`.
pub data RealZone { positions: Int, needs: List<Duration> }

// By default, this is the kiln of samples.small_kiln_json.
pub data RealKiln {
  kg: Int = 100,
  cm2: Int = 1000,
  walls_mm: List<Int> = [15, 30],
  zones: List<RealZone> = [
    RealZone { positions: 2, needs: [10s, 30s] },
    RealZone { positions: 1, needs: [20s, 20s] },
    RealZone { positions: 1, needs: [10s, 40s] },
  ],
}

pub fn RealKiln.length(self) -> Int { @zones.sum(zone => zone.positions) }

fn RealKiln.band(self, pot: RealPot) -> Int { @walls_mm.count(wall => wall < pot.wall_mm) }

pub fn RealKiln.fits(self, pot: RealPot) -> Bool {
  pot.kg <= @kg and pot.cm2 <= @cm2 and @band(pot) < @walls_mm.size
}

fn RealKiln.need(self, position: Int, pot: RealPot) -> Duration {
  var end = 0
  for zone in @zones {
    end += zone.positions
    if position < end { return zone.needs[@band(pot)] }
  }

  panic("the position is inside the tunnel")
}

// Returns the kiln.json that describes it.
pub fn RealKiln.settings(self) -> Text {
  var zones = List<Text>()
  for index, zone in @zones {
    seconds = zone.needs.map(need => need.float_seconds())
    zones.push(
      "\{\"name\": \"zone {index}\", \"positions\": {zone.positions}, \"seconds\": {seconds}}"
    )
  }

  """
    \{
      "car_weight_kg": {@kg}, "car_floor_cm2": {@cm2}, "max_moisture_percent": 2,
      "recheck_seconds": 60, "gather_seconds": 5, "wall_bands_mm": {@walls_mm},
      "zones": [{zones.join(", ")}]
    }
    """
}

// How long the train stood beyond its pots' needs, before the push with this number.
pub data Delay { push: Int, length: Duration, ended_at: Moment }

pub shared type Plant {
  pub kiln: RealKiln = RealKiln {},
  pub pots: Map<Text, RealPot> = Map(),
  pub check_time: Duration = 0s,   // how long the meter takes over a pot that's there
  pub asked_for: List<Text> = [],  // the pot of each call to the meter
  pub passed: Set<Text> = Set(),
  pub entered: Set<Text> = Set(),
  pub withdrawals: Map<Text, Int> = Map(),
  pub moves: Map<Text, Int> = Map(),  // how many positions each pot has left
  pub cars: List<List<Text>> = [],    // every car that has gone in, oldest first
  pub inside: List<List<Text>> = [],  // those that haven't come out, from the entrance
  pub stays: List<Duration> = [],     // how long the train stood between pushes
  pub delays: List<Delay> = [],       // one for each push that moved a pot
  pub push_time: Duration = 0s,
  pub search_time: Duration = 0s,  // how long the meter takes to say that a pot is missing
  pub searched_for: Set<Text> = Set(),
  pub searches_end_at: List<MonotonicTime> = [],
  pub stops_at: MonotonicTime = MonotonicTime.distant_past(),
}

pub Plant is Peers {
  fn respond(edit self, request: PeerRequest) -> FakeResponse {
    match request.route {
      ["POST", "checks"] if request.peer == "meter" => @check(request.text_at("pot"))
      ["PUT", "push"] if request.peer == "pusher" => {
        if request.int_at("number") == @cars.size + 1 {
          @push(List.filled_by(request.int_at("pots.size"), i => request.text_at("pots.{i}")))
        }

        @latest_finished()
      }
      else => FakeResponse { status: 404 }
    }
  }
}

fn Plant.check(edit self, id: Str) -> FakeResponse {
  @searches_end_at.retain(end => end > Clock.monotonic())
  expect @searches_end_at.size < 4  // The meter is never given more than four pots at once.

  @asked_for.push(id)
  edit pot = @pots.get(id) else return @search(id)
  is_damp = pot.damp_checks > 0
  if is_damp { pot.damp_checks -= 1 } else { @passed.add(id) }
  percent = if is_damp { 3 } else { 2 }
  body = json.object().put("pot", id).put("moisture_percent", percent).finish()
  FakeResponse { body, delay_ms: @check_time.ms() }
}

fn Plant.search(edit self, id: Str) -> FakeResponse {
  @searched_for.add(id)
  @searches_end_at.push(Clock.monotonic() + @search_time)
  FakeResponse { status: 404, delay_ms: @search_time.ms() }
}

// A pot that's still outside gets wet. Its pass no longer counts, and it fails its next check.
pub fn Plant.soak(edit self, id: Str) {
  expect not @entered.has(id)
  @pots[id].damp_checks = 1
  _ = @passed.swap_remove(id)
}

// A pot that's still outside is withdrawn. The test then fails if it's on a car.
pub fn Plant.take_away(edit self, id: Str) {
  expect not @entered.has(id)
  @pots.retain((each, _) => each != id)
  _ = @passed.swap_remove(id)
  @withdrawals.increment(id)
}

fn Plant.push(edit self, take car: List<Text>) {
  stood = Clock.monotonic() - @stops_at
  var needs = List<Duration>()
  for position, standing in @inside {
    for id in standing {
      needs.push(@kiln.need(position, @pots[id]))
      @moves.increment(id)
    }
  }

  if needs.max() is some(longest) {
    expect stood >= longest
    @delays.push(Delay { push: @cars.size + 1, length: stood - longest, ended_at: Clock.now() })
  }

  expect not (car.is_empty() and @is_empty())  // A tunnel with no pots rests.
  expect car.all(id => @pots.has(id))
  expect car.sum(id => @pots[id].kg) <= @kiln.kg and car.sum(id => @pots[id].cm2) <= @kiln.cm2
  for id in car {
    expect @passed.has(id) and not @entered.has(id)
    expect @kiln.band(@pots[id]) == @kiln.band(@pots[car[0]])
    @entered.add(id)
  }

  if not @cars.is_empty() { @stays.push(stood) }
  @inside.insert(0, car)
  @inside.truncate(@kiln.length())
  @cars.push(car)
  @stops_at = Clock.monotonic() + @push_time
}

fn Plant.latest_finished(self) -> FakeResponse {
  number = if Clock.monotonic() < @stops_at { @cars.size - 1 } else { @cars.size }
  pots: List<Text> = if number == 0 { [] } else { @cars[number - 1] }
  FakeResponse { body: json.object().put("number", number).put("pots", pots).finish() }
}

// Lists the cars that have gone in, as in "a+b c - -", where "-" is an empty one.
pub fn Plant.train(self) -> Text {
  @cars.map(car => if car.is_empty() { "-" } else { car.join("+") }).join(" ")
}

// Lists the pots of a car that has gone in. Those that the tunnel began with had none.
pub fn Plant.car_in_words(self, index: Int) -> Text {
  if index < 0 or @cars[index].is_empty() { "none" } else { @cars[index].join(" ") }
}

pub fn Plant.is_empty(self) -> Bool { @inside.all(car => car.is_empty()) }
