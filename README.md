# Tunnel Kiln Feeder

A worker that feeds a tunnel kiln. It takes in pots from the drying room, has their moisture checked four at a time, loads similar ones onto a car, and pushes it in once every car in the tunnel has had its time. If no pot is ready it pushes an empty car, and if the tunnel has no pots it rests. It keeps each pot's firing history, and carries on after a crash or a power cut.

## Try it
Build it with `stet build`, which writes tmp/main. This runs a kiln that takes seconds, with stand-ins for its devices:

```sh
mkdir tmp/works && cp demo/kiln.json tmp/works
python3 demo/devices.py 8470 & devices=$!
export METER_URL=http://127.0.0.1:8470 PUSHER_URL=http://127.0.0.1:8470
sleep 1
tmp/main run tmp/works & worker=$!

tmp/main add tmp/works basil-1 --weight-kg 4.5 --floor-cm2 900 --wall-mm 10
tmp/main add tmp/works basil-2 --weight-kg 4.5 --floor-cm2 900 --wall-mm 10
tmp/main add tmp/works damp-urn --weight-kg 80 --floor-cm2 6400 --wall-mm 35
sleep 6
tmp/main status tmp/works

tmp/main drain tmp/works
wait $worker
tmp/main history tmp/works damp-urn
kill $devices
```

`drain` has the worker push empty cars until the last pot is out, and then exit with 0. Any other stop, such as Ctrl-C, leaves the train standing until the worker is started again. A command that fails exits with 1, or with 2 for a wrong command line.

## The kiln's folder
You write `kiln.json`, as in [demo/kiln.json](demo/kiln.json). The worker keeps its record in `journal`.

| Setting | Meaning |
|-|-|
| `car_weight_kg`, `car_floor_cm2` | The most that a car carries |
| `max_moisture_percent` | The highest reading that passes |
| `recheck_seconds` | How long a damp pot dries before its next check |
| `gather_seconds` | How long an empty kiln waits for more pots to join the first dry one |
| `wall_bands_mm` | The thickest wall of each band, thinnest first. A car carries pots of one band |
| `zones` | From entrance to exit: each has a `name`, 1 to 1,000 `positions`, and the `seconds` that each band needs at each of those positions |

The drying room can run `add`, or write a ticket under another name and rename it to `inbox/ID.json`:

```json
{"id": "urn-7", "weight_kg": 80, "floor_cm2": 6400, "wall_mm": 35}
```

## The devices
**The meter** gets `POST /checks` with `{"pot": "urn-7"}`, and has five minutes to answer `{"pot": "urn-7", "moisture_percent": 1.2}`.

**The pusher** gets `PUT /push` with `{"number": 12, "pots": ["urn-7"]}`. If that's the number after the last that it began, it loads those pots and pushes the car in. For any other number it must do nothing, since orders are repeated until they're confirmed. It always answers with its latest *finished* push, in the same form, which at first is `{"number": 0, "pots": []}`. If that's neither the order nor the number before it, the worker stops with an error.

## What's proved, and what's tested
Proved, for every kiln and every set of pots:
- Every car in the worker's tunnel, or ordered into it, is within its weight and floor space, and each of its pots carries a passing reading. An order names just that car's pots.
- The wait between pushes is the shortest that gives every pot its band's time in the zone where it stands.
- A confirmed push moves every car one place, and loses none.
- The next car has pots of one band, and among them the first dry pot of those that it's offered.
- A drain orders only empty cars, and its request is only cleared when the tunnel is empty.

Checked on every push, before it's recorded: the train has stood for that wait, no other push is under way, and each pot has been checked and hasn't been loaded before.

Only tested: measuring how long the train has stood, laying the zones out into positions, matching readings to pots, offering pots oldest first, noticing a drain, the inbox, the calls to the devices, the reports, and that no pot is lost and no push repeated when something fails. The tests run the whole program against a fake plant that enforces the spec's rules by itself, with kills, power cuts, disk faults, lost answers and jumps of the date.
