# Notes

## Open questions
- Should a rushed pot's first check go ahead of another pot's retry that's due? It does, since rushed pots "take the meter's next free turns". I took "retries stay as today" to mean that a rush doesn't bring one on.

## Rules that must always hold
1. The train never moves until every pot has had the time that it needs where it stands.
2. No pot enters the kiln without a passing moisture check.
3. No car carries more weight, or more floor's worth of pots, than it's built for.
4. No push is made twice or left out of the record, whatever crashes or gets lost.
5. No pot is lost, fired twice or passed over forever, and its history says what happened to it.
6. Once I ask for a drain, no new car is loaded, and every pot in the tunnel comes out fully fired.
7. Once `withdraw` has exited 0, that pot never enters the kiln unless I add it again, whatever crashes.
8. A pot that has arrived stays in line until it's on a car or I withdraw it.
9. Holding never strands a pot. While a ready pot is due, no campaign starts for a later arrival, and no car goes in empty except for a drain or new settings.
10. If nothing else happens, the worker orders exactly the cars that `plan` printed.
11. No crash forgets a rush or a withdrawal that exited 0, or an arrival or an order that the worker has acted on, even on a failing disk.
12. A rush never takes away another pot's place among the unrushed, or its count towards its hold.
13. A drain never succeeds unless the pusher agrees with the journal.

## Other rules
- There's no maximum time in a zone. Thin pots wait as long as the thick ones that share the tunnel, and no empty cars are put in to keep them apart.
- Floor space is an area, and shapes aren't packed. So a pot's figure has to include the room that's wasted around it.
- The meter, the pusher and the drying room keep the interfaces that README.md gives.
- A pass lasts until the worker is started again. A push that has been ordered is never taken back.
- The train isn't pushed by hand.
- Whatever a crash alone leaves in the journal still opens. A damaged last line is cut off by whoever writes next, and it's that program's log that counts the bytes.
- `withdraw` takes out any waiting pot, or one whose ticket `inbox/POT.json` is unread, and prints `withdrawn: POT`. It works whether the worker is feeding, draining or stopped, and answers within five seconds, even while a device hangs.
- Once a pot is withdrawn, `status` doesn't list it, the meter gets no new call for it (one that's under way runs out), and no ticket that a crash left brings it back. If it had arrived, its history says `withdrawn`. Other pots keep their places and passes, the train's stay goes on, and an empty tunnel with no ready pot rests, and gathers anew for the next.
- `withdraw` removes every ticket in the inbox that has the pot's id, whatever its name and sizes, and `inbox/POT.json` if that's malformed. It fails if it can't tell what a ticket holds.
- A withdrawn pot's id is free. The new pot goes to the back of the line and needs a reading that was asked for after it arrived. Its history follows the old one's.
- `withdraw` refuses with exit 1 and changes nothing if the pot is "on a car" (even if that push is only ordered), "fired" or else "not waiting". If it meets a push, one wins, and the exit code says which.
- `rush` marks any waiting pot, and prints `rushed: POT`. Like `withdraw`, it works whether the worker is feeding, draining or stopped, answers within five seconds, and refuses a pot that's "on a car", "fired" or else "not waiting". A pot whose ticket is unread isn't waiting. Rushing a pot again prints the same and changes nothing.
- A rush lasts until its pot is on a car or withdrawn, through restarts and new settings. A pot that's added again isn't rushed.
- A rushed pot that's damp, unchecked or doesn't fit keeps its rush and holds up no other. No rushed pot is loaded during a drain, or while the tunnel is emptied for new settings. A rush cuts short neither a stay nor `gather_seconds`.
- A rushed pot's first check since it arrived or the worker started takes the meter's next free turn, in the order of the rushes, even ahead of rechecks and retries that are due. Once that check has failed or found it damp, it's tried again like any other pot. The train doesn't wait for it.
- `status` lists rushed pots where it would anyway, and also, in the order that they were rushed, on a line `rushed:` just before `ready:`, which is left out if there are none. The pot's history says `rushed`, once.
- After a restart, the train's present stay begins again, since the date can't be trusted to say how long it has stood.
- A stay is timed from when the pusher confirms that the push has finished.
- While there are pots in the tunnel, a push never waits for a full car or for a hold. When the tunnel empties with pots ready, the next car goes in within `gather_seconds`.
- `hold_pushes` has a whole number of 0 or more for each band. Left out, all are 0, and the journal's `started` line leaves it out too. Any other list, even `[]` or `null`, is refused by name.
- A waiting pot is due once its band's hold of pushes have been ordered since it arrived. Empty cars count, and so do pushes while it was damp or didn't fit, but not one that was already under way. Only withdrawing and adding it begins the count again. `status` lists a held pot as ready.
- The next car is led by the ready pot that was rushed first, or else the oldest ready pot of the running campaign, or else the oldest ready pot that's due, or else, if the tunnel has no pots, the oldest ready pot. It's filled with ready pots of the leader's band, due or not: the rushed ones in the order that they were rushed, and then the rest, oldest first. One with no room is left for a later car. With no leader it's empty.
- A car that a rushed pot leads neither starts nor ends a campaign, and counts towards holds like any other.
- Any other car that no campaign leads starts one if its band's hold is above 0. The campaign is that band's pots that are waiting then, ready or not. Later arrivals may fill its cars, but don't join it.
- A campaign ends at the first push that takes none of its pots and isn't led by a rushed pot, and when any setting changes. It outlasts a restart, but its pots need new passes, so it ends if none has one by the next push that no rushed pot leads.
- `plan` prints every push that's to come if no pot arrives, is checked, is rushed or is withdrawn, until the tunnel is empty and no ready pot is left, or else `nothing to push`. During a drain its cars are empty, and it ends at an empty tunnel. Its times add up the stays that the train needs, from the whole of its present stay, and a push that's already ordered comes after `0s`.
- Like `status`, `plan` goes by the journal's settings and readings, changes nothing, needs no worker, and fails if the journal is missing, empty or damaged. It takes under five seconds with 5,000 pots ready.
- A push that was ordered before a drain was asked for still goes in, with its pots.
- A drain outlasts a restart. Pots and tickets that it leaves are taken up by the next run. Removing the file `drain` calls it off.
- Every drain ends by asking the pusher, which has to name the journal's last push (0 if none) and no pots. Otherwise the worker exits 1 with "doesn't match the journal". Until it answers, commands work and the drain can be called off.
- kiln.json is read at the start. If only its holds have changed, they take effect at once. If anything else has, the tunnel is first emptied under the old settings.
- A damp pot is checked again for as long as it takes. A failed call to a device is tried again after 5 seconds, without end. While checks keep failing, they take turns, at most four every 5 seconds, and other pots don't wait in their line.
- Pots that old journals turned away stay so, and their ids may be used again.
- A pot that the worker's settings don't fit, when it arrives or later, keeps its place and its id, whoever wrote its ticket. It isn't checked or loaded until they fit it, and holds up no other. The log says why it waits, when it arrives and at each start. `status` lists such pots, oldest first, only on a line `doesn't fit:` just before `fired:`, which is left out if there are none.
- Unless its pot is withdrawn, an id is used only once. It has 1 to 200 letters, digits, `-` or `_`. A ticket that exactly repeats a waiting pot's is dropped.
- `add` exits 1, says "already" and leaves no ticket if the id is waiting, on a car or fired, or if `inbox/ID.json` is unread. An exact repeat of a waiting pot exits 0 and changes nothing. It works with no journal, and fails with a damaged one. It doesn't look into unread tickets with other names.
- `add`, `withdraw` and `rush` take turns at the journal with the worker, so they need leave to write it. The train stands while a command is frozen in its turn. If the worker is, `add` waits, and the other two fail with "busy" and change nothing.
- A ticket that's malformed, is over 1 MiB, is a link or a pipe, or reuses an id is moved to `rejected/`, and the log says why. If its name is taken there, it gets a number, as in `a.json.2`. Only files named `*.json` are tickets.
- Weights have at most three decimal places. Floor space and walls are whole numbers.
- The worker stops if it can't write the journal, and won't start if the journal is damaged before its last line, if that line hides a whole entry, or if another worker has it.
- There's no command to mend a mismatch with the pusher. Empty the tunnel by hand, move the journal to another folder, where `history` can still read it, and set the pusher's count to 0. Then add again the pots that `status` lists as waiting there, since the new journal doesn't have them.
