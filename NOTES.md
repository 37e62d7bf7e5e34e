# Notes

## Rules that must always hold
1. The train never moves until every pot has had the time that it needs where it stands.
2. No pot enters the kiln without a passing moisture check.
3. No car carries more weight, or more floor's worth of pots, than it's built for.
4. No push is made twice or left out of the record, whatever crashes or gets lost.
5. A pot that has arrived stays in line until it's on a car or I withdraw it. None is lost or fired twice, and its history says what happened to it.
6. No pot is passed over forever. While a ready pot is due, no campaign starts for a later arrival, and no car goes in empty except for a drain or new settings. A rush never takes away another pot's place among the unrushed, or its count towards its hold.
7. Once I ask for a drain, no new car is loaded, and every pot in the tunnel comes out fully fired. The drain never succeeds unless the pusher agrees with the journal.
8. No crash forgets a rush or a withdrawal that exited 0, or an arrival or an order that the worker has acted on, even on a failing disk. So once `withdraw` has exited 0, that pot never enters the kiln unless I add it again.
9. If nothing else happens, the worker orders exactly the cars that `plan` printed.

## Other rules
These are the ones that neither SPEC.md nor README.md gives.

### Pots and tickets
- An id has 1 to 200 letters, digits, `-` or `_`. Weights have at most three decimal places, and floor space and walls are whole numbers.
- Floor space is an area, and shapes aren't packed. So a pot's figure has to include the room that's wasted around it.
- Only files named `*.json` are tickets. One that exactly repeats a waiting pot's is dropped. One that's malformed, is over 1 MiB, is a link or a pipe, or reuses an id is moved to `rejected/`, and the log says why. If its name is taken there, it gets a number, as in `a.json.2`.
- A pot that doesn't fit isn't checked, and holds up no other. The log says why it waits, when it arrives and at each start.
- A pot that an old journal turned away isn't waiting, and its id may be used again.

### The train
- A stay is timed from when the pusher confirms that the push has finished. After a restart it begins again, since the date can't be trusted to say how long the train has stood.
- There's no maximum time in a zone. Thin pots wait as long as the thick ones that share the tunnel, and no empty cars are put in to keep them apart.
- While there are pots in the tunnel, a push never waits for a full car, a hold or a rushed pot's check. When the tunnel empties with pots ready, the next car goes in within `gather_seconds`. If the last ready pot is withdrawn, an empty tunnel rests, and gathers anew for the next.
- `hold_pushes` has a whole number of 0 or more for each band. Any other list, even `[]` or `null`, is refused by name. If it's left out, the journal's `started` line leaves it out too.
- Empty cars count towards a hold, and so do pushes while the pot was damp or didn't fit, but not one that was already under way when it arrived.
- A campaign has its band's waiting pots whether they're ready or not. Later arrivals may fill its cars, but don't join it.
- A drain outlasts a restart, and the next run takes up the pots and tickets that it leaves. Removing the file `drain` calls it off. That works, as the commands do, even while the worker waits for the pusher's last answer.
- If the pusher and the journal disagree, the worker's error says "doesn't match the journal".

### The devices
- A damp pot is checked again for as long as it takes. A failed call to a device is tried again after 5 seconds, without end. While checks keep failing, they take turns, at most four every 5 seconds, and other pots don't wait in their line.
- A rushed pot's first check since it arrived or the worker started goes ahead of rechecks and retries that are due.

### The commands
- When `add` refuses an id, it says "already" and leaves no ticket. It also does so if `inbox/ID.json` is unread. It works with no journal, and fails with a damaged one.
- `add`, `withdraw` and `rush` take turns at the journal with the worker, so they need leave to write it. The train stands while a command is frozen in its turn. If the worker is, `add` waits, and the other two fail with "busy" and change nothing.
- `withdraw` prints `withdrawn: POT`, and `rush` prints `rushed: POT`, even for a pot that's rushed already. Both answer in time while a device hangs. They refuse, and change nothing, if the pot is "on a car" (even one that's only ordered), "fired" or else "not waiting". If one of them meets a push, one wins, and the exit code says which.
- `withdraw` also takes a pot whose ticket `inbox/POT.json` is unread. It removes every ticket in the inbox that has the pot's id, whatever its name and sizes, and `inbox/POT.json` if that's malformed. It fails if it can't tell what a ticket holds.
- The meter gets no new check for a withdrawn pot, though one that's under way runs out. If the pot had arrived, its history says `withdrawn`, and that of a new pot with its id follows.
- `status` lists a held pot as ready. A rushed pot is listed where it would be anyway, and also on the line `rushed:`, just before `ready:`. One that doesn't fit is only on the line `doesn't fit:`, oldest first, just before `fired:`. Each of those two lines is left out if it has no pots.
- `status` and `plan` change nothing, and fail if the journal is missing, empty or damaged. `plan` takes under five seconds with 5,000 pots ready.

### The journal
- Whatever a crash alone leaves in the journal still opens, and damage before its last line is refused. A damaged last line is cut off by whoever writes next, and it's that program's log that counts the bytes.
