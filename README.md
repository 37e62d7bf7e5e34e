# Tunnel Kiln Feeder

A worker that feeds a tunnel kiln. It takes in pots from the drying room, has their moisture checked four at a time, loads similar ones onto a car, and pushes it in once every car in the tunnel has had its time. If no pot is ready it pushes an empty car, and if the tunnel has no pots it rests. It keeps each pot's firing history, and carries on after a crash or a power cut.

## Try it
Build it with `stet build`, which writes tmp/main. This runs a kiln that takes seconds, with stand-ins for its devices:

```sh
mkdir tmp/works && cp demo/kiln.json tmp/works
python3 demo/devices.py 8470 & devices=$!
export METER_URL=http://127.0.0.1:8470 PUSHER_URL=http://127.0.0.1:8470
sleep 1
tmp/main run tmp/works & worker=$!

tmp/main add tmp/works basil-1 --weight-kg 4.5 --floor-cm2 900 --wall-mm 10
tmp/main add tmp/works basil-2 --weight-kg 4.5 --floor-cm2 900 --wall-mm 10
tmp/main add tmp/works damp-urn --weight-kg 80 --floor-cm2 6400 --wall-mm 35
sleep 6
tmp/main status tmp/works

tmp/main drain tmp/works
wait $worker
tmp/main history tmp/works damp-urn
kill $devices
```

`add` refuses an id that's waiting, on a car or fired, but lets an exact repeat of a waiting pot pass. `withdraw FOLDER POT` takes out a pot that isn't on a car yet, whether or not the worker is running, and frees its id. So to correct a pot, withdraw it and add it again. It then goes to the back of the line, and is checked anew.

`drain` has the worker push empty cars until the last pot is out, and then exit with 0. Any other stop, such as Ctrl-C, leaves the train standing until the worker is started again. A command that fails exits with 1, or with 2 for a wrong command line.

## The kiln's folder
You write `kiln.json`, as in [demo/kiln.json](demo/kiln.json). The worker keeps its record in `journal`, and locks `worker.lock` to keep a second worker out.

| Setting | Meaning |
|-|-|
| `car_weight_kg`, `car_floor_cm2` | The most that a car carries |
| `max_moisture_percent` | The highest reading that passes |
| `recheck_seconds` | How long a damp pot dries before its next check |
| `gather_seconds` | How long an empty kiln waits for more pots to join the first dry one |
| `wall_bands_mm` | The thickest wall of each band, thinnest first. A car carries pots of one band |
| `zones` | From entrance to exit: each has a `name`, 1 to 1,000 `positions`, and the `seconds` that each band needs at each of those positions |

A waiting pot that new settings don't fit keeps its place until they fit it again, and `status` lists it under `doesn't fit:`.

The drying room can run `add`, or write a ticket under another name and rename it to `inbox/ID.json`:

```json
{"id": "urn-7", "weight_kg": 80, "floor_cm2": 6400, "wall_mm": 35}
```

## The devices
**The meter** gets `POST /checks` with `{"pot": "urn-7"}`, and has five minutes to answer `{"pot": "urn-7", "moisture_percent": 1.2}`.

**The pusher** gets `PUT /push` with `{"number": 12, "pots": ["urn-7"]}`. If that's the number after the last that it began, it loads those pots and pushes the car in. For any other number it must do nothing, since orders are repeated until they're confirmed. It always answers with its latest *finished* push, in the same form, which at first is `{"number": 0, "pots": []}`. If that's neither the order nor the number before it, the worker stops with an error.

## Limits
- **A pass lasts until a restart, and an ordered push is never taken back.** So the pots of a push that was ordered before a stop go in with no new check, however long the stop was, even after a drain or a lower limit in kiln.json.
- **The train mustn't be pushed by hand.** The worker can take an empty car that was pushed under the next number for its own, and the history then shows a stay that the pots didn't get.
- **A damaged last line of the journal is dropped,** since it looks just like a write that a power cut tore. What it recorded is forgotten, even a pot's arrival or its withdrawal.
- **`add` and `withdraw` read the whole journal,** so `withdraw`'s five seconds only hold up to some size. It took 2 s after a million pots, and 3 s after 7,000 pushes with up to 30,000 pots waiting.

## What's proved, and what's tested
The worker keeps a picture of the tunnel and the waiting pots, which only the journal's events change. Most proofs are about that picture. That the real tunnel matches it is only tested.

**Proved, for every kiln, every set of pots and every event:**
- *The tunnel* has all of each zone's positions, in the order of kiln.json. Its settings only change while it's empty.
- *The wait* between pushes is the shortest that gives every pot its band's time in the zone where it stands. Measuring how long the train has stood is only tested.
- *A push* is accepted exactly when it comes with a stay of at least that wait, no other is under way, and its pots are different waiting pots that have passed and fit on one car. The car and its order then have just those pots.
- *Every car* in the tunnel, or ordered into it, is within its weight and floor space.
- *A pot is put on a car* on its own latest recorded reading, which has to be a pass, from after it arrived and after the latest recorded start. Getting that reading from the meter, and that it was asked for after the pot arrived, are only tested.
- *The train* only moves when a push is confirmed. Then every car moves one place, and only the last comes out.
- *An order's number* is one more than the count of confirmed pushes, and nothing else changes that count, not even new settings. So a repeated order has the same number and pots. That stops a second push only if the pusher ignores a number that it has seen.
- *No event loses a pot.* Once the settings have fitted a waiting pot, it keeps its place in line until it's on a car or withdrawn, whatever settings come later. The worker only turns away a pot that they haven't fitted since it arrived, and never withdraws one itself. Old journals are read as they stand. No pot is loaded twice.
- *A withdrawal* is only accepted for a waiting pot. It frees the id, so no push can take that pot unless it arrives again, and it leaves the tunnel and the other pots' places and readings alone. `withdraw` clears the tickets that it found before it records anything, and doesn't succeed after a failed write. Finding those tickets, and that it records the right pot, are only tested.
- *The next car* has the dry pot that has waited longest, and only pots of its band. It leaves none of them behind that's dry and would still fit, and its load is never refused. That the rest of its room goes to older pots first, and that the worker orders this car, are only tested.
- *The journal comes first.* A run records its start before it feeds or drains the kiln. An event is written and synced before the worker goes on, a new order is recorded before it's sent, and the worker only removes a ticket while the pot that it's removed for is waiting. No run ends as a success after a failed write. What the lines hold, reading them back, and that the right ticket is removed are only tested.
- *A drain:* a car with pots is only ordered if the worker's latest look for a drain found none. The request is only cleared, and the worker only ends as a success, when the tunnel is empty. The look itself is only tested.

These rules are applied when a push is ordered, and not again when it goes in.

**Checked at run time:** the worker puts each event to those rules before it's written, and stops if one is refused, as a push that came too soon would be. The same check runs on each line that's read back, along with its checksum. It isn't proved that the worker never makes such an event.

**Only tested,** besides those: that the worker gets on with it, so that each push comes when it's due and every pot is fired in the end, the inbox, `add`'s refusals, that the commands and the worker take turns, the calls to the devices, the reports, and that no pot is lost, no withdrawn pot comes back and no push is repeated when something fails. The tests run the whole program against a fake plant that enforces the spec's rules by itself. They use generated kilns of up to 12 positions and three bands, and one of 40 positions, with kills, power cuts, disk faults, lost answers, jumps of the date, withdrawals, limits that change, pots that the meter can't find, and pots that get wet while the worker is stopped.
