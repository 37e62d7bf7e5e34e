# Tunnel Kiln Feeder

This program feeds a tunnel kiln at a pottery. The kiln holds a train of cars, one at each of its positions, and pushing a car in moves every other car a place forward, through the heating and cooling zones. The program takes in pots from the drying room, has their moisture checked, loads similar ones onto a car, and decides when to push it in. It keeps each pot's firing history, and carries on after a crash or a power cut.

## How it works
The *worker* is the command `run`, which keeps going until you stop it. It talks to two devices over HTTP: the *meter* measures a pot's moisture, and the *pusher* loads a car and pushes it in. It writes all that happens in a file called the *journal*. These words are used throughout:

- A *ticket* is a small file that announces a pot. The pot has *arrived* once the worker has read its ticket, and it's then *waiting* until it's on a car.
- A waiting pot is *ready* if it fits on a car by itself, and has passed a moisture check since the worker last started. The meter checks four pots at a time, and a damp pot is checked again later.
- A *band* is a range of wall thicknesses. A car carries pots of one band, and each band needs its own time in each zone.
- A *stay* is the time for which the train stands still between two pushes. It lasts until every pot in the tunnel has had its time where it stands, so the most delicate load sets the pace.
- A push is *ordered* when the worker has chosen its pots and written that in the journal. It's *confirmed* when the pusher says that it has finished.
- A *drain* empties the tunnel, and then stops the worker.

When a stay is over, the worker pushes in a car of ready pots, or an empty car if it has none to load. If the tunnel has no pots and none is ready, the kiln rests.

## Try it
You need Stet and Python 3. Run these commands in one shell, from the top of the project. They fire three pots in a kiln that takes seconds, with stand-ins for the two devices.

```sh
stet build
rm -rf tmp/works && mkdir tmp/works && cp demo/kiln.json tmp/works
python3 demo/devices.py 8470 & devices=$!
export METER_URL=http://127.0.0.1:8470 PUSHER_URL=http://127.0.0.1:8470

tmp/main add tmp/works basil-1 --weight-kg 4.5 --floor-cm2 900 --wall-mm 10
tmp/main add tmp/works basil-2 --weight-kg 4.5 --floor-cm2 900 --wall-mm 10
tmp/main add tmp/works damp-urn --weight-kg 80 --floor-cm2 6400 --wall-mm 35

sleep 1
tmp/main run tmp/works 2> tmp/works/log & worker=$!
sleep 1
tmp/main status tmp/works
```

`status` shows what's at each position, and which pots are waiting. The kiln is still waiting for more pots to join the first two, and the urn has failed its first check:

```
position 1, preheat: empty
position 2, preheat: empty
position 3, firing: empty
position 4, cooling: empty
position 5, cooling: empty
ready: basil-1 basil-2
too damp: damp-urn
to be checked: none
fired: 0
```

Once a car is inside, its line names its pots and the time that they need there, as in `position 3, firing: basil-1 basil-2 (needs 1s)`. Now wait for the pots to come out, stop the worker, and ask what happened to the urn:

```sh
until tmp/main status tmp/works | grep -q 'fired: 3'; do sleep 1; done
tmp/main drain tmp/works
wait $worker
kill $devices
tmp/main history tmp/works damp-urn
```

`history` has a line for each thing that happened to the pot. Your times will differ, and the car's number may too.

```
2027-01-09T02:49:42Z arrived: 80 kg, 6400 cm2, wall 35 mm
2027-01-09T02:49:42Z moisture 4.5%: too damp
2027-01-09T02:49:44Z moisture 1.2%: passed
2027-01-09T02:49:44Z assigned to car 2
2027-01-09T02:49:44Z position 1, preheat: needs 1.5s
2027-01-09T02:49:46Z   released after 1.501s
2027-01-09T02:49:46Z position 2, preheat: needs 1.5s
2027-01-09T02:49:47Z   released after 1.501s
2027-01-09T02:49:48Z position 3, firing: needs 1s
2027-01-09T02:49:49Z   released after 1.002s
2027-01-09T02:49:49Z position 4, cooling: needs 1s
2027-01-09T02:49:50Z   released after 1.001s
2027-01-09T02:49:50Z position 5, cooling: needs 1s
2027-01-09T02:49:51Z   released after 1.002s
2027-01-09T02:49:51Z fired
```

## The commands
Each command takes the kiln's folder. One that fails exits with 1, or with 2 for a wrong command line.

- `run FOLDER` feeds the kiln, with the devices at `METER_URL` and `PUSHER_URL`. If it's stopped by anything but a drain, such as Ctrl-C, the train stands until it's started again.
- `add FOLDER POT --weight-kg KG --floor-cm2 CM2 --wall-mm MM` leaves a ticket. It refuses an id that's waiting, on a car or fired, but lets an exact repeat of a waiting pot pass.
- `withdraw FOLDER POT` takes out a pot that isn't on a car yet, and frees its id. So to correct a pot, withdraw it and add it again. It then goes to the back of the line, and is checked anew.
- `rush FOLDER POT` [puts a waiting pot on the next car](#rushing-a-pot). Like `withdraw`, it answers within five seconds, whether the worker is feeding, draining or stopped.
- `drain FOLDER` has the worker push empty cars until the last pot is out. The worker then asks the pusher for its latest push, and exits with 0 if that's the journal's last. If not, it exits with 1 and keeps the request.
- `status FOLDER`, `history FOLDER POT` and [`plan FOLDER`](#the-plan) read the journal, and need no worker.

## The kiln's folder
You write `kiln.json`, as in [demo/kiln.json](demo/kiln.json). The worker keeps `journal` beside it, and locks `worker.lock` to keep a second worker out.

| Setting | Meaning |
|-|-|
| `car_weight_kg`, `car_floor_cm2` | The most that a car carries |
| `max_moisture_percent` | The highest reading that passes |
| `recheck_seconds` | How long a damp pot dries before its next check |
| `gather_seconds` | How long an empty kiln waits for more pots to join the first dry one |
| `wall_bands_mm` | The thickest wall of each band, thinnest first |
| `zones` | From entrance to exit: each has a `name`, 1 to 1,000 `positions`, and the `seconds` that each band needs at each of those positions |
| `hold_pushes` | How many pushes each band's pots wait for a campaign, as in `[0, 100, 200]`. Left out, all are 0 |

The worker reads them when it starts. If only the holds have changed, they take effect at once. For any other change it first empties the tunnel.

No pot is turned away. One that the worker's settings don't fit, when it arrives or later, keeps its place and its id until settings fit it or you withdraw it. `status` lists it under `doesn't fit:`, and the log says why it waits. `add` refuses a pot that kiln.json doesn't fit.

The drying room can run `add`, or write a ticket under another name and rename it to `inbox/ID.json`:

```json
{"id": "urn-7", "weight_kg": 80, "floor_cm2": 6400, "wall_mm": 35}
```

## Holds and campaigns
A thick car slows the train for its whole trip, and several in a row cost little more than one. A *hold* keeps a band's pots back so that they go in together. A pot is *due* once its band's hold of pushes have been ordered since it arrived. Unless a [rushed pot](#rushing-a-pot) is ready, the next car is led by the first of these that exists:
1. the oldest ready pot of the running campaign;
2. the oldest ready pot that's due;
3. if the tunnel has no pots, the oldest ready pot.

It's filled, oldest first, with ready pots of the leader's band, due or not. With no leader it's empty. A car led by rule 2 or 3 starts a *campaign* if its band has a hold. That's the band's pots that are waiting then, and it ends at the first push that takes none of them and isn't led by a rushed pot, or when a setting changes. It outlasts a restart, if one of its pots passes its new check before the next such push.

**To choose holds,** give 0 to the band that most pots are in. For a slower band, start at about five times the tunnel's positions: each campaign slows the train for about one tunnel's length of pushes, so a hold of five lengths slows about one push in five. Raise it if the line keeps growing, and lower it if thick pots come out too late.

**What it costs a thick pot** is up to its hold of pushes before it's due, which at 10 to 20 minutes a push is 33 to 67 hours for a hold of 200. It then waits for rushed pots, for the running campaign, and for older pots that are due and their campaigns. It goes sooner if another pot starts a campaign of its band, or if the tunnel empties.

Here is a month of 18,000 pots that arrive evenly, with every 50th thick and five to a car. The tunnel has 40 positions, and at each a thin pot needs 10 minutes and a thick one 20. The times are the longest from arriving to coming out, among the pots that were fired.

| `hold_pushes` | Fired | Thin pot | Thick pot |
|-|-:|-:|-:|
| `[0, 0]` | 11,758 | 251 h | 251 h |
| `[0, 40]` | 16,641 | 56 h | 55 h |
| `[0, 100]` | 16,777 | 55 h | 54 h |
| `[0, 200]` | 17,465 | 24 h | 54 h |
| `[0, 400]` | 17,737 | 16 h | 87 h |

Up to 200, the hold costs thick pots nothing here, since it shortens the line that they stand in. Beyond that they pay for it. In a kiln that keeps up without holds, there's no line to shorten, so expect a hold to make them later.

## Rushing a pot
`rush FOLDER POT` puts a waiting pot on the next car that's ordered, ahead of any campaign, hold or older pot. It refuses a pot that's on a car, fired or not waiting. A pot whose ticket is still unread isn't waiting yet. Run `plan` afterwards to see when the pot comes out.

The ready pot that was rushed first leads the car. The other rushed pots of its band follow in the order of their rushes, and then the car is filled as usual. Rushed pots of another band, or with no room, go on the following cars in the same way. Such a car neither starts nor ends a campaign, and counts towards holds like any other. The other pots keep their order, but wait for as long as you keep rushing pots past them.

A rush lasts until the pot is on a car or withdrawn, through restarts and new settings. `status` lists the rushed pots in order on a line `rushed:`, and a pot's history says `rushed`.

Rushed pots that are still to be checked, as all are after a restart, take the meter's next free turns in the order of their rushes. Calls that are under way run out, and the other pots keep their order. A damp pot's recheck and a failed check's retry come no sooner for a rush.

**A rushed pot still has to be ready.** While it's damp, unchecked or doesn't fit, it keeps its rush and other pots go in without it. Nor does a rush cut short a stay, `gather_seconds`, a drain or the emptying of the tunnel for new settings.

## The plan
`plan FOLDER` prints every push that's to come if no pot arrives, is checked, is rushed or is withdrawn, until the tunnel is empty and no ready pot is left. A pot comes out at the push that lists it after `out`:

```
push 4 after 2m0s: in urn vat; out none
push 5 after 4m0s: in none; out jar
```

The time adds up the stays that the train needs, beginning with the whole of its present stay. Pushing and gathering count as no time, and a push that's already ordered comes after `0s`. During a drain, the plan ends at an empty tunnel. With no push to come, it prints `nothing to push`.

Like `status`, it goes by the journal's settings and readings, and needs no worker. So it shows new holds only once a worker has started with them, and leaves out pots that are damp or still to be checked, as all are just after a start. Leave a customer a margin, since thick pots that arrive later can slow the train, and due or rushed ones can go in ahead of a held pot.

## The devices
**The meter** gets `POST /checks` with `{"pot": "urn-7"}`, and has five minutes to answer `{"pot": "urn-7", "moisture_percent": 1.2}`.

**The pusher** gets `PUT /push` with `{"number": 12, "pots": ["urn-7"]}`. If that's the number after the last that it began, it loads those pots and pushes the car in. For any other number it must do nothing, since orders are repeated until they're confirmed. It always answers with its latest *finished* push, in the same form, which at first is `{"number": 0, "pots": []}`. If that's neither the order nor the number before it, the worker stops with an error. To end a drain, the worker sends `{"number": 0, "pots": []}`, which never comes next, just to hear that answer.

## Mending a mismatch with the pusher
If the worker stops because the pusher's latest push "doesn't match the journal", it no longer knows what's in the tunnel. No command mends that, so begin a new journal:

1. Leave the worker stopped, and empty the tunnel by hand. Note which pots you find in it.
2. Move `journal` to another folder, where `status` and `history` can still read it. If there's a file `drain` beside kiln.json, remove it.
3. Set the pusher's count to 0, so that it answers `{"number": 0, "pots": []}`.
4. Run `status` on that other folder, and `add` again each pot that it lists as ready, too damp, to be checked or not fitting, unless the pot has in fact been in the kiln. Its `history` has its sizes. A pot that kiln.json doesn't fit needs a ticket of your own, since `add` refuses it.
5. If `status` says that a push is under way, that car was ordered but may never have gone in. Its pots aren't listed as waiting, so add those again too, unless they did go in.
6. Start the worker. Holds are counted anew, and a pot that was rushed has to be rushed again.

## Limits
### The train
- **A pass lasts until a restart, and an ordered push is never taken back.** So the pots of a push that was ordered before a stop go in with no new check, however long the stop was, even after a drain or a lower limit in kiln.json.
- **The train mustn't be pushed by hand.** The worker can take an empty car that was pushed under the next number for its own, and the history then shows a stay that the pots didn't get.
- **A mistyped stay holds until the tunnel is empty.** The pots inside keep the times that they went in with, whether you correct kiln.json, restart or drain, and no new pot goes in meanwhile.
- **A blocked log stops the train.** After Ctrl-S in the worker's terminal, or once a pipe that nobody reads is full, the pots stay in the fire and `rush` and `withdraw` fail with "busy".

### The devices
- **A jammed pusher isn't logged.** If it keeps answering with the push before, the worker keeps asking, and `status` only says that the push is under way.
- **A very slow answer is never heard.** The worker gives up on the pusher after about 10 s, and on the meter after five minutes, and asks again. If the pusher always takes longer, its push is never confirmed, and the train stands.
- **The pusher only names finished pushes.** So a drain can't notice a push that the journal has lost while that's still moving.
- **Four hung checks hold up all the others,** for up to those five minutes.
- **A check that's under way at a withdrawal is sent again if its connection drops.** The reading is ignored, and the pot stays out.

### The journal
- **A damaged last line is dropped,** since it looks just like a write that a power cut tore, and the log says how many bytes went. What it recorded is forgotten, even a pot's arrival, its withdrawal or its rush. If that line was an order which the pusher has carried out, `status` lists its pots as ready, and `withdraw` can exit 0 for a pot that's in the kiln.
- **That can hide several lines,** if the damage took their newlines too, as when the end is zeroed. But if the damaged end holds a whole entry with its right checksum, and more than one other byte, the worker and every command that reads the journal exit with 1, say `damaged` and change nothing.
- **A line that's deleted from the journal may go unnoticed.** Without its `withdrawn` line, for example, a pot is waiting again.
- **A failing disk stops the worker or the command with an error,** and what it was recording may or may not count. A line counts once it has its newline, which is written after the rest is synced, so each takes two syncs. Whoever next goes by that line writes the newline again first. That can't save a line whose sync failed under an earlier version of this program.

### The commands
- **`add`, `withdraw` and `rush` read the whole journal,** so the five seconds in which the last two answer only hold up to some size. They took up to 2 s after a million pots with few waiting, but 10 s with 75,600 of 216,000 pots waiting.
- **With 200 rushes at once, some fail** with "busy", and their pots aren't rushed. With 50 at once, none did.
- **`plan` reads the whole journal too,** and looks through the line for each push. With 5,000 pots ready and a car for each, it took up to 2.5 s. Behind another 5,000 that were rushed but damp, it took up to 10 s with the longest ids. With 75,000 ready, it took from 15 s to a minute.
- **`add` doesn't look into tickets with other names.** If an unread `inbox/monday.json` has the same id, `add` succeeds, but the earlier ticket's sizes win.
- **An id that begins with `-` needs `--` before it,** as in `withdraw FOLDER -- -h`. Without that, this command prints the help, exits 0 and withdraws nothing.
- **A repeated option takes its last value,** with no warning.
- **A link that leads out of the kiln's folder is refused,** whether it's kiln.json, the inbox or the journal. The folder itself may be a link.

## What's proved, and what's tested
What's *proved* holds for every input, and `stet prove` checks it. What's *tested* held in the cases that `stet test --scripts` tried.

The worker keeps a picture of the tunnel and the waiting pots. Only an *event* changes it, which is a line of the journal, such as an arrival, a reading or a push. Most proofs are about that picture. That the real tunnel matches it is only tested, and it may not match if the journal has been cut short or replaced.

In short, it's proved that in this picture the train never moves too soon, no pot goes in without a pass, and no car is overloaded. Measuring time, talking to the devices and recovering from a crash are only tested. The rest of this section has the details.

**This is proved of the tunnel,** for any settings and any pots:
- *The tunnel* has all of each zone's positions, in the order of the zones. Apart from the holds, its settings only change while it's empty.
- *The stay* that the worker asks for is the shortest that gives every pot its band's time in the zone where it stands. Measuring how long the train has stood is only tested.
- *A push* can be ordered exactly when the train has stood for that stay, no other push is under way, and its pots are different waiting pots that have passed and fit on one car. The car and its order then have just those pots. They aren't checked again when the car goes in.
- *Every car* in the tunnel, or ordered into it, is within its weight and floor space.
- *A pot is only loaded* if its own latest reading is a pass, recorded since it arrived and since the worker last started. That the reading was also asked for after the pot arrived is only tested. No pot is loaded twice.
- *The train* only moves when a push is confirmed. Then every car moves one place, and only the last comes out.
- *An order* keeps its number and its pots until it's confirmed. Numbers go up by one, even through new settings. So sending an order again is safe, as long as the pusher ignores a number that it has seen.
- *A drain* stops the loading: a car with pots is only ordered if the worker found no drain request when it last looked. The worker only clears the request, or ends as a success, when its picture of the tunnel is empty and the answer that it holds from the pusher names the journal's last push. It asks with the number 0. Looking for the request, and that the answer is the pusher's and is fresh, are only tested.

**This is proved of the waiting line:**
- *A waiting pot keeps its place* until it's on a car or withdrawn, whatever the settings are or become. The worker never turns a pot away, and never withdraws or rushes one itself. A pot isn't waiting until the worker has read its ticket, and that every good ticket is taken in is only tested.
- *A withdrawal* is only recorded for a waiting pot. It frees the id, and no push can take that pot unless it arrives again. The tunnel and the other pots' places and readings stay as they were. That `withdraw` records the right pot, and finds and removes its tickets, is only tested.
- *A rush* is only recorded for a waiting pot that isn't rushed yet. It goes behind the earlier rushes, and lasts just as long as its pot is waiting. Every pot keeps its place, its reading and its count towards its hold. `rush` records nothing but the rush of the pot that you name. That it does record it is only tested.
- *The next car* is led by the ready pot that was rushed first, or else by the pot that [the three rules](#holds-and-campaigns) give. With `hold_pushes` left out, those give the oldest ready pot. With no leader the car is empty. It has only pots of the leader's band, leaves none of them behind that's ready and would still fit, and is always a load that a push can take. That the rest of its room goes first to rushed pots in their order, and then to the oldest, is only tested.
- *A hold doesn't leave a car empty* once a ready pot is due, or if a pot is ready and the tunnel has none. Nor is a ready, due pot passed over, except for a car with a rushed pot, a pot of the running campaign or an older pot. Every order counts towards every waiting pot's hold, and only arriving anew begins the count again.
- *A campaign* starts with just the waiting pots of a band that has a hold, and no later arrival joins it. Only new settings, or a push that takes none of its pots, can end it. A car that a rushed pot leads neither starts nor ends one.
- *The plan* is worked out with pushes that can all be ordered. Its times, and that it's complete, are only tested.

That the worker really orders this next car, and the cars of the plan, is only tested. During a drain, or while it empties the tunnel for new settings, it orders empty cars instead.

**This is proved of the journal:**
- A run records its start before it feeds or drains the kiln.
- An event is written and synced before the worker or the command goes on, and each part of its line is synced before the next is added. Neither the worker, `withdraw` nor `rush` succeeds after such a write fails.
- A new order is recorded before it's sent.
- The worker only deletes a ticket once it has recorded the pot. That it deletes the right file is only tested.

What the lines hold, and reading them back, are only tested. So **nothing is proved to outlast a crash or a restart.** It's tested that no pot is lost, no rush is forgotten, no withdrawn pot comes back and no push is repeated, even on a disk that keeps failing, apart from the cases under [Limits](#limits).

**The rules are also checked as the program runs.** Before an event is written, the program checks that it's allowed, and stops if it isn't, as for a push that's too soon, is overloaded or has a pot with no pass. It isn't proved that the worker never makes such an event. The same check runs on each line that's read back, along with its checksum. It doesn't cover which pots go first.

**These are only tested,** besides what's named above:
- Each push comes when it's due, every pot is fired in the end, and a drain finishes.
- kiln.json and the tickets are read correctly. They give the proofs all their limits and sizes.
- The meter and the pusher get the right calls, and the pots take their turns at the meter in the right order.
- The commands and the worker take turns at the journal.
- The commands print, refuse and exit as this page says.

The tests in [src/scenarios](src/scenarios) run the whole program against a fake plant that enforces the spec's rules by itself. They use generated kilns of up to 12 positions and three bands, and one of 40 positions, with kills, power cuts, disk faults, journals that are cut short, lost answers, jumps of the date, withdrawals, rushes, limits that change, pots that the meter can't find, and pots that get wet while the worker is stopped. The choice of cars and the plan are also compared with a slow model of the rules, under generated holds and rushes.

## Where the code is
- [src/main.stet](src/main.stet) has the commands, and [src/worker.stet](src/worker.stet) the loop that makes every decision.
- [src/works.stet](src/works.stet) is the worker's picture. Its events and the choice of the next car are in [src/works](src/works).
- [src/meter_line.stet](src/meter_line.stet) decides whose turn it is at the meter, and [src/crew.stet](src/crew.stet) waits on the devices.
- [src/journal.stet](src/journal.stet) records events. Taking turns, syncing and reading back are in [src/journal](src/journal).
- [NOTES.md](NOTES.md) has the rules that must always hold, and the small ones that this page leaves out.
