// Checks the choice of cars, and the plan, against a slow model that follows the owner's words.
import ./kiln { Hold, Kiln, Positions, Zone }
import ./pots { Kilograms, Pot }
import ./samples { small_kiln }
import ./works { Reading, Rushed, Withdrawn }

data ModelPot {
  id: PotId,
  band: Int,
  kg: Int,
  is_ready: Bool = false,
  pushes_waited: Int = 0,
  is_in_campaign: Bool = false,
  rushed_at: Int? = none,
}

// `cars` are those in the tunnel, from the entrance.
data Model {
  holds: List<Hold>,
  cars: List<List<ModelPot>>,
  line: List<ModelPot> = [],
  rushes: Int = 0,
}

fn Model.has_pots_inside(self) -> Bool { @cars.any(car => not car.is_empty()) }

// Band 0 needs a second at each position, band 1 two seconds and band 2 three.
fn Model.stay(self) -> Duration {
  @cars.flat_map(car => car.map(pot => 1s * (pot.band + 1))).max() else 0s
}

// Makes a push, and returns the pots that go in and those that come out.
fn Model.push(edit self, is_draining: Bool) -> (List<PotId>, List<PotId>) {
  ready = @line.filter(pot => pot.is_ready and not is_draining)
  rushed = ready.filter(pot => pot.rushed_at is not none).sorted_by(pot => pot.rushed_at else 0)
  by_rule_1 = ready.filter(pot => pot.is_in_campaign)
  by_rule_2 = ready.filter(pot => pot.pushes_waited >= @holds[pot.band])
  by_rule_3 = ready.filter(_ => not @has_pots_inside())
  leaders = rushed + by_rule_1 + by_rule_2 + by_rule_3

  var car = List<ModelPot>()
  if leaders.first() is some(leader) {
    for pot in rushed + ready.filter(each => each.rushed_at is none) {
      if pot.band == leader.band and car.sum(each => each.kg) + pot.kg <= 100 { car.push(pot) }
    }

    expect car[0] == leader
  }

  if rushed.is_empty() and not car.any(pot => pot.is_in_campaign) {
    for edit pot in @line { pot.is_in_campaign = false }
  }

  if (rushed + by_rule_1).is_empty()
      and leaders.first() is some(leader)
      and @holds[leader.band] > 0 {
    for edit pot in @line { pot.is_in_campaign = pot.band == leader.band }
  }

  @line.retain(pot => not car.any(each => each.id == pot.id))
  for edit pot in @line { pot.pushes_waited += 1 }
  @cars.insert(0, car)
  leaving = @cars.pop() else panic("a car has just gone in")
  (car.map(pot => pot.id), leaving.map(pot => pot.id))
}

fn kiln_with(positions: Positions, holds: List<Hold>) -> Kiln {
  Kiln {
    ..small_kiln(),
    wall_bands_mm: [1, 2, 3],
    zones: [Zone { name: "fire", positions, seconds: [1s, 2s, 3s] }],
    hold_pushes: holds,
  }
}

type Band = Int where 0 <= it <= 2
type Few = Int where 1 <= it <= 4
type Place = Int where 1 <= it <= 8
type ShortHold = Int where 0 <= it <= 6

type Step =
  | arrive(Band, quarters_of_a_car: Few)
  | check(nth_oldest: Few, is_dry: Bool)
  | withdraw_and_add(nth_oldest: Few)
  | rush(nth_oldest: Place)
  | push
  | drain_push
  | restart
  | change_hold(Band, ShortHold)

// The works and the model side by side. A push stays under way until the next is ordered.
data Trial { works: Works, model: Model, orders: List<PlannedPush> = [] }

fn Trial.new(positions: Positions, holds: List<Hold>) -> Trial {
  Trial {
    works: Works(kiln_with(positions, holds)),
    model: Model { holds, cars: List.filled(positions, []) },
  }
}

fn Trial.arrive(edit self, id: PotId, band: Int, kg: Int) {
  @works.apply(:arrived(Pot { id, weight_kg: Kilograms(kg), floor_cm2: 1, wall_mm: band + 1 }))
  @model.line.push(ModelPot { id, band, kg })
  @check(@model.line.size - 1, true)
}

fn Trial.check(edit self, place: Int, is_dry: Bool) {
  edit pot = @model.line.get(place) else return
  pot.is_ready = is_dry
  @works.apply(:checked(Reading { pot: pot.id, moisture_percent: if is_dry { 2.0 } else { 2.1 } }))
}

fn Trial.withdraw_and_add(edit self, place: Int) {
  if place >= @model.line.size { return }
  pot = @model.line.remove(place)
  @works.apply(:withdrawn(Withdrawn { pot: pot.id }))
  @arrive(pot.id, pot.band, pot.kg)
}

fn Trial.rush(edit self, place: Int) {
  edit pot = @model.line.get(place) else return
  if pot.rushed_at is not none { return }
  pot.rushed_at = @model.rushes
  @works.apply(:rushed(Rushed { pot: pot.id }))
  @model.rushes += 1
}

fn Trial.restart(edit self, holds: List<Hold>) {
  @works.apply(:started(kiln_with(@model.cars.size, holds)))
  if holds != @model.holds {
    for edit pot in @model.line { pot.is_in_campaign = false }
  }

  @model.holds = holds
  for place in 0..@model.line.size { @check(place, @model.line[place].is_ready) }
}

fn Trial.push(edit self, is_draining: Bool) {
  if @works.tunnel.entering is not none { @works.apply(:pushed) }
  pots: List<PotId> = if is_draining { [] } else { @works.next_load() }
  (entering, leaving) = @model.push(is_draining)
  expect pots == entering
  @works.apply(:push_ordered(PushOrdered { pots, stood_seconds: 3s }))
  @orders.push(PlannedPush { number: @orders.size + 1, after: 0s, entering, leaving })
}

fn Trial.expect_plan(self, is_draining: Bool) {
  var model = copy @model, expected = copy @orders.last_items(1), after = 0s, number = @orders.size
  while model.has_pots_inside() or (not is_draining and model.line.any(pot => pot.is_ready)) {
    after += model.stay()
    number += 1
    (entering, leaving) = model.push(is_draining)
    expected.push(PlannedPush { number, after, entering, leaving })
  }

  expect pushes(@works, is_draining) == expected
}

test "the cars and the plan are the model's, whatever has happened" (
  positions: Few,
  holds: [ShortHold; 3],
  first_pots: [(Band, Few); 8],
  steps: [Step; 24],
) {
  var trial = Trial(positions, holds.map(hold => hold))
  for index, (band, quarters) in first_pots { trial.arrive("first{index}", band, 25 * quarters) }
  for index, step in steps {
    match step {
      :arrive(band, quarters) => trial.arrive("p{index}", band, 25 * quarters)
      :check(nth, is_dry) => trial.check(nth - 1, is_dry)
      :withdraw_and_add(nth) => trial.withdraw_and_add(nth - 1)
      :rush(nth) => trial.rush(nth - 1)
      :push => trial.push(false)
      :drain_push => trial.push(true)
      :restart => trial.restart(trial.model.holds)
      :change_hold(band, hold) => {
        var changed = copy trial.model.holds
        changed[band] = hold
        trial.restart(changed)
      }
    }

    for is_draining in [false, true] { trial.expect_plan(is_draining) }
  }
}
