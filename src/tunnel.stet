// The train of cars. A push has two steps: it's ordered, and later the pusher confirms it.
import ./cars { Car, CheckedPot, is_safe }
import ./kiln { Kiln, Zone }
import ./pots { PotId }

// `zones` and `train` have an item for each position, from the entrance to the exit.
pub type Tunnel {
  pub readonly kiln: Kiln,
  pub readonly zones: List<Zone>,
  pub readonly train: List<Car>,
  pub readonly entering: Car? = none,  // the car of a push that's ordered and not yet confirmed
  pub readonly pushes: Int = 0,        // how many have been confirmed
}
  claim @kiln.is_laid_out_as(@zones)
  claim @train.size == @zones.size and @pushes >= 0
  claim every zone in @zones { zone.seconds.size == @kiln.wall_bands_mm.size }
  claim every car in @train { is_safe(@kiln, car.load) }
  claim if @entering is some(car) { is_safe(@kiln, car.load) }

// What the pusher is told to do. Only a Tunnel can make one, once it has allowed the push.
pub type Order { pub readonly number: Int, pub readonly pots: List<PotId> }

pub type Refusal = too_soon | unsafe_car | push_under_way | no_push_ordered | not_empty

// Returns a tunnel that's full of empty cars.
pub fn Tunnel.new(kiln: Kiln) -> Tunnel {
  claim result.is_empty() and result.pushes == 0 and identical(result.kiln, kiln)

  zones = kiln.layout()
  Tunnel { kiln, train: List.filled(zones.size, Car {}), zones }
}

pub fn Tunnel.is_empty(self) -> Bool {
  claim result == (@entering is none and every car in @train { car.load.size == 0 })

  @entering is none and @train.all(car => car.is_empty())
}

// Returns how many pushes have been ordered, with one that's under way.
pub fn Tunnel.orders(self) -> Int { @pushes + Int(@entering is not none) }

// Whether the pot is on a car that's in the tunnel, or is ordered into it.
pub fn Tunnel.carries(self, id: PotId) -> Bool {
  (@entering is some(car) and car.ids().has(id)) or @train.any(each => each.ids().has(id))
}

// Only the holds can change while there are pots in the tunnel.
pub fn Tunnel.change_kiln(edit self, kiln: Kiln) {
  claim succeeds == (kiln.fires_like(old @kiln) or (old self).is_empty())
  claim if succeeds { @kiln == kiln } else { identical(self, old self) }
  claim if kiln.fires_like(old @kiln) {
    identical(self, Tunnel { ..old self, kiln: @kiln })
  } else if succeeds {
    @is_empty()
  }

  claim @pushes == old @pushes

  if kiln.fires_like(@kiln) {
    @kiln.hold_pushes = kiln.hold_pushes
  } else {
    if not @is_empty() { fail Refusal.not_empty }
    self = Tunnel { ..Tunnel.new(kiln), pushes: @pushes }
  }
}

// Whether a stay of this length in this zone is enough for every pot on the car.
spec fn is_enough(kiln: Kiln, zone: Zone, car: Car, stay: Duration) -> Bool {
  every item in car.load {
    kiln.band(item.pot) is some(band) and band < zone.seconds.size and stay >= zone.seconds[band]
  }
}

spec fn Tunnel.may_move_after(self, stay: Duration) -> Bool {
  every position, car in @train { is_enough(@kiln, @zones[position], car, stay) }
}

// Returns how long the car at this position has to stay there. An empty car needs no time.
pub fn Tunnel.required_time(self, position: Size) -> Duration {
  require position < @train.size
  claim result >= 0s
  claim every stay: Duration {
    if stay >= 0s {
      (stay >= result) == is_enough(@kiln, @zones[position], @train[position], stay)
    }
  }

  var longest = 0s
  for item in @train[position].load {
    band = @kiln.band(item.pot) else panic("a loaded pot has a band")
    longest = max(longest, @zones[position].seconds[band])
  }

  longest
}

// Returns how long the train has to stand after a push. The most delicate load decides.
pub fn Tunnel.pace(self) -> Duration {
  claim every stay: Duration { (stay >= result) == (stay >= 0s and @may_move_after(stay)) }

  var longest = 0s
  for position in 0..@train.size { longest = max(longest, @required_time(position)) }
  longest
}

// Whether the rules allow a push of a car with this load, after the train has stood for `stood`.
pub spec fn Tunnel.may_push(self, load: [CheckedPot], stood: Duration) -> Bool {
  @entering is none and stood >= 0s and @may_move_after(stood) and is_safe(@kiln, load)
}

// Allows a push of a car with this load, after the train has stood still for `stood`.
pub fn Tunnel.order_push(edit self, load: [CheckedPot], stood: Duration) {
  claim succeeds == (old self).may_push(load, stood)
  claim if succeeds { @entering is some(car) and identical(car.load, load) }
  claim if fails { identical(self, old self) }

  // Nothing moves, and no number is used up, until the push is confirmed.
  claim identical(self, Tunnel { ..old self, entering: @entering })

  if @entering is not none { fail Refusal.push_under_way }
  if stood < @pace() { fail Refusal.too_soon }
  car = cars.fill(@kiln, load)
  if car.load.size != load.size { fail Refusal.unsafe_car }
  @entering = car
}

pub fn Tunnel.open_order(self) -> Order? {
  claim result?.pots == @entering.map(car => car.load.map(item => item.pot.id))

  // The pusher ignores a number that it has seen, so an order keeps its number until it's
  // confirmed.
  claim if result is some(order) { order.number == @pushes + 1 }

  car = try @entering
  Order { number: @pushes + 1, pots: car.ids() }
}

// Moves every car a place forward, and returns the one that comes out.
pub fn Tunnel.confirm_push(edit self) -> Car {
  claim succeeds == (old @entering is not none)
  claim if succeeds and old @entering is some(entered) {
    identical(@train + [result], [entered] + old @train)
  }

  claim if succeeds {
    @entering is none and @pushes == old @pushes + 1
  } else {
    identical(self, old self)
  }

  claim identical(@kiln, old @kiln) and identical(@zones, old @zones)

  car = @entering.take() else fail Refusal.no_push_ordered
  @pushes += 1
  @train.insert(0, car)
  @train.pop() else panic("a car has just gone in")
}
