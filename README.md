# Tunnel Kiln Feeder

A worker that feeds a tunnel kiln. It takes in pots from the drying room, has their moisture checked four at a time, loads similar ones onto a car, and pushes it in once every car in the tunnel has had its time. If no pot is ready, or all are held for a campaign, it pushes an empty car, and if the tunnel has no pots it rests. It keeps each pot's firing history, and carries on after a crash or a power cut.

## Try it
Build it with `stet build`, which writes tmp/main. This runs a kiln that takes seconds, with stand-ins for its devices:

```sh
mkdir tmp/works && cp demo/kiln.json tmp/works
python3 demo/devices.py 8470 & devices=$!
export METER_URL=http://127.0.0.1:8470 PUSHER_URL=http://127.0.0.1:8470
sleep 1
tmp/main run tmp/works & worker=$!

tmp/main add tmp/works basil-1 --weight-kg 4.5 --floor-cm2 900 --wall-mm 10
tmp/main add tmp/works basil-2 --weight-kg 4.5 --floor-cm2 900 --wall-mm 10
tmp/main add tmp/works damp-urn --weight-kg 80 --floor-cm2 6400 --wall-mm 35
sleep 6
tmp/main status tmp/works
tmp/main plan tmp/works

tmp/main drain tmp/works
wait $worker
tmp/main history tmp/works damp-urn
kill $devices
```

`add` refuses an id that's waiting, on a car or fired, but lets an exact repeat of a waiting pot pass. `withdraw FOLDER POT` takes out a pot that isn't on a car yet, whether or not the worker is running, and frees its id. So to correct a pot, withdraw it and add it again. It then goes to the back of the line, and is checked anew.

`drain` has the worker push empty cars until the last pot is out. It then asks the pusher for its latest push, and exits with 0 if that's the journal's last. If not, it exits with 1 and keeps the request. Any other stop, such as Ctrl-C, leaves the train standing until the worker is started again. A command that fails exits with 1, or with 2 for a wrong command line.

## The kiln's folder
You write `kiln.json`, as in [demo/kiln.json](demo/kiln.json). The worker keeps its record in `journal`, and locks `worker.lock` to keep a second worker out.

| Setting | Meaning |
|-|-|
| `car_weight_kg`, `car_floor_cm2` | The most that a car carries |
| `max_moisture_percent` | The highest reading that passes |
| `recheck_seconds` | How long a damp pot dries before its next check |
| `gather_seconds` | How long an empty kiln waits for more pots to join the first dry one |
| `wall_bands_mm` | The thickest wall of each band, thinnest first. A car carries pots of one band |
| `zones` | From entrance to exit: each has a `name`, 1 to 1,000 `positions`, and the `seconds` that each band needs at each of those positions |
| `hold_pushes` | How many pushes each band's pots wait for a campaign, as in `[0, 100, 200]`. Left out, all are 0 |

The worker reads them when it starts. If only the holds have changed, they take effect at once. For any other change it first empties the tunnel.

No pot is turned away. One that the worker's settings don't fit, when it arrives or later, keeps its place and its id until settings fit it or you withdraw it. `status` lists it under `doesn't fit:`, and the log says why it waits. `add` refuses a pot that kiln.json doesn't fit.

The drying room can run `add`, or write a ticket under another name and rename it to `inbox/ID.json`:

```json
{"id": "urn-7", "weight_kg": 80, "floor_cm2": 6400, "wall_mm": 35}
```

## Holds and campaigns
A thick car slows the train for its whole trip, and several in a row cost little more than one. A hold keeps a band's pots back so that they go in together. A pot is *due* once its band's hold of pushes have been ordered since it arrived. Unless a [rushed pot](#rushing-a-pot) is ready, the next car is led by the first of these that exists:
1. the oldest ready pot of the running campaign;
2. the oldest ready pot that's due;
3. if the tunnel has no pots, the oldest ready pot.

It's filled, oldest first, with ready pots of the leader's band, due or not. With no leader it's empty. A car led by rule 2 or 3 starts a *campaign* if its band has a hold. That's the band's pots that are waiting then, and it ends at the first push that takes none of them and isn't led by a rushed pot, or when a setting changes. It outlasts a restart, if one of its pots passes its new check before the next such push.

**To choose holds,** give 0 to the band that most pots are in. For a slower band, start at about five times the tunnel's positions: each campaign slows the train for about one tunnel's length of pushes, so a hold of five lengths slows about one push in five. Raise it if the line keeps growing, and lower it if thick pots come out too late.

**What it costs a thick pot** is up to its hold of pushes before it's due, which at 10 to 20 minutes a push is 33 to 67 hours for a hold of 200. It then waits for rushed pots, for the running campaign, and for older pots that are due and their campaigns. It goes sooner if another pot starts a campaign of its band, or if the tunnel empties.

Here is a month of 18,000 pots that arrive evenly, with every 50th thick and five to a car. The tunnel has 40 positions, and at each a thin pot needs 10 minutes and a thick one 20. The times are the longest from arriving to coming out, among the pots that were fired.

| `hold_pushes` | Fired | Thin pot | Thick pot |
|-|-:|-:|-:|
| `[0, 0]` | 11,758 | 251 h | 251 h |
| `[0, 40]` | 16,641 | 56 h | 55 h |
| `[0, 100]` | 16,777 | 55 h | 54 h |
| `[0, 200]` | 17,465 | 24 h | 54 h |
| `[0, 400]` | 17,737 | 16 h | 87 h |

Up to 200, the hold costs thick pots nothing here, since it shortens the line that they stand in. Beyond that they pay for it. In a kiln that keeps up without holds, there's no line to shorten, so expect a hold to make them later.

## Rushing a pot
`rush FOLDER POT` puts a waiting pot on the next car that's ordered, ahead of any campaign, hold or older pot. It works whether or not the worker is running, and refuses a pot that's on a car, fired or not waiting, as one whose ticket is still unread is. Run `plan` afterwards to see when the pot comes out.

The ready pot that was rushed first leads the car. The other rushed pots of its band follow in the order of their rushes, and then the car is filled as usual. Rushed pots of another band, or with no room, go on the following cars in the same way. Such a car neither starts nor ends a campaign, and counts towards holds like any other. The other pots keep their order, but wait for as long as you keep rushing pots past them.

A rush lasts until the pot is on a car or withdrawn, through restarts and new settings. `status` lists the rushed pots in order on a line `rushed:`, and a pot's history says `rushed`.

Rushed pots that are still to be checked, as all are after a restart, take the meter's next free turns in the order of their rushes. Calls that are under way run out, and the other pots keep their order. A damp pot's recheck and a failed check's retry come no sooner for a rush.

**A rushed pot still has to be ready.** While it's damp, unchecked or doesn't fit, it keeps its rush and other pots go in without it. Nor does a rush cut short a stay, `gather_seconds`, a drain or the emptying of the tunnel for new settings.

## The plan
`plan FOLDER` prints every push that's to come if no pot arrives, is checked, is rushed or is withdrawn, until the tunnel is empty and no ready pot is left. A pot comes out at the push that lists it after `out`:

```
push 4 after 2m0s: in urn vat; out none
push 5 after 4m0s: in none; out jar
```

The time adds up the stays that the train needs, beginning with the whole of its present stay. Pushing and gathering count as no time, and a push that's already ordered comes after `0s`. During a drain, the plan ends at an empty tunnel. With no push to come, it prints `nothing to push`.

Like `status`, it goes by the journal's settings and readings, and needs no worker. So it shows new holds only once a worker has started with them, and leaves out pots that are damp or still to be checked, as all are just after a start. Leave a customer a margin, since thick pots that arrive later can slow the train, and due or rushed ones can go in ahead of a held pot.

## The devices
**The meter** gets `POST /checks` with `{"pot": "urn-7"}`, and has five minutes to answer `{"pot": "urn-7", "moisture_percent": 1.2}`.

**The pusher** gets `PUT /push` with `{"number": 12, "pots": ["urn-7"]}`. If that's the number after the last that it began, it loads those pots and pushes the car in. For any other number it must do nothing, since orders are repeated until they're confirmed. It always answers with its latest *finished* push, in the same form, which at first is `{"number": 0, "pots": []}`. If that's neither the order nor the number before it, the worker stops with an error. To end a drain, the worker sends `{"number": 0, "pots": []}`, which never comes next, just to hear that answer.

## Limits
- **A pass lasts until a restart, and an ordered push is never taken back.** So the pots of a push that was ordered before a stop go in with no new check, however long the stop was, even after a drain or a lower limit in kiln.json.
- **The pusher only names finished pushes.** So a drain can't notice a push that the journal has lost while that's still moving.
- **The train mustn't be pushed by hand.** The worker can take an empty car that was pushed under the next number for its own, and the history then shows a stay that the pots didn't get.
- **A damaged last line of the journal is dropped,** since it looks just like a write that a power cut tore, and the log says how many bytes went. What it recorded is forgotten, even a pot's arrival, its withdrawal or its rush. **This can hide several lines,** if the damage took their newlines too, as when the end is zeroed. But if the damaged end holds a whole entry with its right checksum, and more than one other byte, the worker and every command that reads the journal exit with 1, say `damaged` and change nothing.
- **A failing disk stops the worker or the command with an error,** and what it was recording may or may not count. A line counts once it has its newline, which is written after the rest is synced, so each takes two syncs. Whoever next goes by that line writes the newline again first. That can't save a line whose sync failed under an earlier version of this program.
- **`add`, `withdraw` and `rush` read the whole journal,** so the five seconds in which the last two answer only hold up to some size. `withdraw` took 2 s after a million pots, and 3 s after 7,000 pushes with up to 30,000 pots waiting. `rush` took 1.5 s after a million pots.
- **`plan` reads the whole journal too,** and looks through the line for each push. With 5,000 pots ready and a car for each, it took 0.4 to 1.6 s, and 2.5 s with all of them rushed. Behind another 5,000 that were rushed but damp, it took 4 to 5 s.

## What's proved, and what's tested
The worker keeps a picture of the tunnel and the waiting pots. Only an *event* changes it, which is a line of the journal, such as an arrival, a reading or a push. Most proofs are about that picture. That the real tunnel matches it is only tested, and it may not match if the journal has been cut short or replaced.

**Proved of the tunnel,** for any settings and any pots:
- *The tunnel* has all of each zone's positions, in the order of the zones. Apart from the holds, its settings only change while it's empty.
- *The wait* between pushes is the shortest that gives every pot its band's time in the zone where it stands. Measuring how long the train has stood is only tested.
- *A push* can be ordered exactly when the train has stood for that wait, no other push is under way, and its pots are different waiting pots that have passed and fit on one car. The car and its order then have just those pots. They aren't checked again when the car goes in.
- *Every car* in the tunnel, or ordered into it, is within its weight and floor space.
- *A pot is only loaded* if its own latest reading is a pass, recorded since it arrived and since the worker last started. That the reading was also asked for after the pot arrived is only tested. No pot is loaded twice.
- *The train* only moves when a push is confirmed. Then every car moves one place, and only the last comes out.
- *An order* keeps its number and its pots until it's confirmed. Numbers go up by one, even through new settings. So sending an order again is safe, as long as the pusher ignores a number that it has seen.
- *A drain* stops the loading: a car with pots is only ordered if the worker found no drain request when it last looked. The worker only clears the request, or ends as a success, when its picture of the tunnel is empty and the answer that it holds from the pusher names the journal's last push. It asks with the number 0. Looking for the request, and that the answer is the pusher's and is fresh, are only tested.

**Proved of the waiting line:**
- *A waiting pot keeps its place* until it's on a car or withdrawn, whatever the settings are or become. The worker never turns a pot away, and never withdraws or rushes one itself. A pot isn't waiting until the worker has read its ticket, and that every good ticket is taken in is only tested.
- *A withdrawal* is only recorded for a waiting pot. It frees the id, and no push can take that pot unless it arrives again. The tunnel and the other pots' places and readings stay as they were. That `withdraw` records the right pot, and finds and removes its tickets, is only tested.
- *A rush* is only recorded for a waiting pot that isn't rushed yet. It goes behind the earlier rushes, and lasts just as long as its pot is waiting. Every pot keeps its place, its reading and its count towards its hold. `rush` records nothing but the rush of the pot that you name. That it does record it is only tested.
- *The next car* is led by the ready pot that was rushed first, or else by the pot that [the three rules](#holds-and-campaigns) give. With `hold_pushes` left out, those give the oldest ready pot. With no leader the car is empty. It has only pots of the leader's band, leaves none of them behind that's ready and would still fit, and is always a load that a push can take. That the rest of its room goes first to rushed pots in their order, and then to the oldest, is only tested.
- *A hold doesn't leave a car empty* once a ready pot is due, or if a pot is ready and the tunnel has none. Nor is a ready, due pot passed over, except for a car with a rushed pot, a pot of the running campaign or an older pot. Every order counts towards every waiting pot's hold, and only arriving anew begins the count again.
- *A campaign* starts with just the waiting pots of a band that has a hold, and no later arrival joins it. Only new settings, or a push that takes none of its pots, can end it. A car that a rushed pot leads neither starts nor ends one.
- *The plan* is worked out with pushes that can all be ordered. Its times, and that it's complete, are only tested.

That the worker really orders this next car, and the cars of the plan, is only tested. During a drain, or while it empties the tunnel for new settings, it orders empty cars instead.

**Proved of the journal:**
- A run records its start before it feeds or drains the kiln.
- An event is written and synced before the worker or the command goes on, and each part of its line is synced before the next is added. Neither the worker, `withdraw` nor `rush` succeeds after such a write fails.
- A new order is recorded before it's sent.
- The worker only deletes a ticket once it has recorded the pot. That it deletes the right file is only tested.

What the lines hold, and reading them back, are only tested. So **nothing is proved to outlast a crash or a restart.** It's tested that no pot is lost, no rush is forgotten, no withdrawn pot comes back and no push is repeated, even on a disk that keeps failing, apart from the cases under [Limits](#limits).

**Checked at run time:** before an event is written, the program checks that it's allowed, and stops if it isn't, as for a push that's too soon, is overloaded or has a pot with no pass. It isn't proved that the worker never makes such an event. The same check runs on each line that's read back, along with its checksum. It doesn't cover which pots go first.

**Only tested,** besides those:
- that each push comes when it's due, that every pot is fired in the end, and that a drain finishes;
- reading kiln.json and the tickets, which give the proofs all their limits and sizes;
- the calls to the meter and the pusher, and whose turn it is at the meter;
- that the commands and the worker take turns;
- what the commands print, their refusals and the exit codes.

The tests run the whole program against a fake plant that enforces the spec's rules by itself. They use generated kilns of up to 12 positions and three bands, and one of 40 positions, with kills, power cuts, disk faults, journals that are cut short, lost answers, jumps of the date, withdrawals, rushes, limits that change, pots that the meter can't find, and pots that get wet while the worker is stopped. The choice of cars and the plan are also compared with a slow model of the rules, under generated holds and rushes.
