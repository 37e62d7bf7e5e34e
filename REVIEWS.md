# Reviews

## 2027-01-08, at 4b9acb1 (after `rush`)
One bug, which takes a journal that something else has cut or moved. I found none in the choice of cars, or in the spec's three safety rules.

### Bug: with a journal that's cut short or gone, a drain reports success with pots in the tunnel
**Input.** With demo/kiln.json in `w`, and the demo's devices running as in README.md:

```sh
tmp/main add w urn --weight-kg 80 --floor-cm2 6400 --wall-mm 35
timeout 4 tmp/main run w    # makes pushes 1 and 2, so the urn is at position 2
sed -i '4,$d' w/journal     # as if an earlier copy were put back
tmp/main drain w
tmp/main run w
```

**Right answer.** The worker stops with an error, since the pusher has made two pushes and the journal has none. Without the drain it does: "the pusher's latest push, number 2, doesn't match the journal". README.md has a drain exit 0 once "the last pot is out", and so does rule 6 of NOTES.md.

**What it did.** It logged `the tunnel is drained` and exited 0, with no warning and the urn still inside, so the owner might shut the kiln down on it. It did the same when the journal was moved away and the worker started again.

### For the owner to decide
README.md or NOTES.md names or allows most of these, but each could hurt. I saw all but the last.
1. **Should a pot that `add` accepted be turned away?** With the worker running, raise `car_weight_kg` from 100 to 400 and add a 200 kg urn. `add` exits 0 in silence, and the worker turns the urn away. Or add an 80 kg urn while it's stopped, start it with a mistyped limit of 10, and put that right. Either way the urn is in neither `status` nor `rejected/`. Only the log and its history tell.
2. **Should a rushed pot go first at the meter?** With the worker stopped, I rushed an urn behind 40 pots, and `plan` put it on push 1. After the start it went in on push 11, with checks and stays of 1 s each.
3. **Should `add` look into tickets with other names?** With an 8 kg thin `urn` unread in `inbox/monday.json`, adding an 80 kg thick `urn` exited 0. It was fired as 8 kg and thin.
4. **Is it still right to drop a damaged last line?** With one byte cut off the journal, a rush was forgotten, and a withdrawn pot was fired. README.md doesn't mention the worst case, where the line is an order that the pusher has carried out. `status` then called the pot ready, and `withdraw` exited 0, while it was in the kiln.
5. **How far must the five seconds hold?** README.md's example works falls behind if it has no holds. On journals made to match it, `rush` took 1 s after three months, 4 to 5 s after six, and 17 to 18 s after a year (216,000 pots, with 75,000 waiting). `plan` took 33 s for 75,000 ready pots. For 5,000 ready and 5,000 damp, all rushed, it took 2 s, or 6 to 8 s with ids of 200 characters.
6. **May four hanging checks stop all the others?** With four pots whose checks kept failing after 40 s, a new pot waited 39 s for its check. The meter is allowed five minutes.
7. **May `rush` say "busy" when nothing is frozen?** With 200 commands running at once, 10 of 2,000 failed, leaving 10 pots unrushed. With 50 at once, none did.
8. **Must a rush outlast a failed sync and a later power cut?** This is NOTES.md's open question. I couldn't stage it on the built program.

Two limits that the owner has settled behave as README.md says: an ordered car goes in unchecked after a restart with a lower limit, and a push by hand leaves a stay in the history that the pot didn't get.

### What else I tried, and found right
- `plan` against my own model of the tickets' rules, on 2,000 random journals with holds, rushes, withdrawals and restarts.
- Four live runs with 1,875 pots, 145 kills, failing devices, rushes and withdrawals. The devices saw no short stay, no overloaded car, no pot without a pass, and none lost or fired twice.
- `rush` twice, with hung devices, with a failed write, and for pots that are unread, ordered or fired. A second worker, and signals.
- A journal that's touched, replaced, cut or removed in use. A linked folder works, and an inbox or journal that's linked out of the folder is refused with an error.
- Odd ids, ticket names, tickets, readings and times, and a car of 20,000 pots.
