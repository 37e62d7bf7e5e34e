# Reviews

## 2027-01-08, at 4b9acb1 (after `rush`)
One bug, which takes a journal that something else has cut or moved. I found none in the choice of cars, or in the spec's three safety rules.

### Bug: with a journal that's cut short or gone, a drain reports success with pots in the tunnel
**Input.** With demo/kiln.json in `w`, and the demo's devices running as in README.md:

```sh
tmp/main add w urn --weight-kg 80 --floor-cm2 6400 --wall-mm 35
timeout 4 tmp/main run w    # makes pushes 1 and 2, so the urn is at position 2
sed -i '4,$d' w/journal     # as if an earlier copy were put back
tmp/main drain w
tmp/main run w
```

**Right answer.** The worker stops with an error, since the pusher has made two pushes and the journal has none. Without the drain it does: "the pusher's latest push, number 2, doesn't match the journal". README.md has a drain exit 0 once "the last pot is out", and so does rule 6 of NOTES.md.

**What it did.** It logged `the tunnel is drained` and exited 0, with no warning and the urn still inside, so the owner might shut the kiln down on it. It did the same when the journal was moved away and the worker started again.

### For the owner to decide
README.md or NOTES.md names or allows most of these, but each could hurt. I saw all but the last.
1. **Should a pot that `add` accepted be turned away?** With the worker running, raise `car_weight_kg` from 100 to 400 and add a 200 kg urn. `add` exits 0 in silence, and the worker turns the urn away. Or add an 80 kg urn while it's stopped, start it with a mistyped limit of 10, and put that right. Either way the urn is in neither `status` nor `rejected/`. Only the log and its history tell.
2. **Should a rushed pot go first at the meter?** With the worker stopped, I rushed an urn behind 40 pots, and `plan` put it on push 1. After the start it went in on push 11, with checks and stays of 1 s each.
3. **Should `add` look into tickets with other names?** With an 8 kg thin `urn` unread in `inbox/monday.json`, adding an 80 kg thick `urn` exited 0. It was fired as 8 kg and thin.
4. **Is it still right to drop a damaged last line?** With one byte cut off the journal, a rush was forgotten, and a withdrawn pot was fired. README.md doesn't mention the worst case, where the line is an order that the pusher has carried out. `status` then called the pot ready, and `withdraw` exited 0, while it was in the kiln.
5. **How far must the five seconds hold?** README.md's example works falls behind if it has no holds. On journals made to match it, `rush` took 1 s after three months, 4 to 5 s after six, and 17 to 18 s after a year (216,000 pots, with 75,000 waiting). `plan` took 33 s for 75,000 ready pots. For 5,000 ready and 5,000 damp, all rushed, it took 2 s, or 6 to 8 s with ids of 200 characters.
6. **May four hanging checks stop all the others?** With four pots whose checks kept failing after 40 s, a new pot waited 39 s for its check. The meter is allowed five minutes.
7. **May `rush` say "busy" when nothing is frozen?** With 200 commands running at once, 10 of 2,000 failed, leaving 10 pots unrushed. With 50 at once, none did.
8. **Must a rush outlast a failed sync and a later power cut?** This is NOTES.md's open question. I couldn't stage it on the built program.

Two limits that the owner has settled behave as README.md says: an ordered car goes in unchecked after a restart with a lower limit, and a push by hand leaves a stay in the history that the pot didn't get.

### What else I tried, and found right
- `plan` against my own model of the tickets' rules, on 2,000 random journals with holds, rushes, withdrawals and restarts.
- Four live runs with 1,875 pots, 145 kills, failing devices, rushes and withdrawals. The devices saw no short stay, no overloaded car, no pot without a pass, and none lost or fired twice.
- `rush` twice, with hung devices, with a failed write, and for pots that are unread, ordered or fired. A second worker, and signals.
- A journal that's touched, replaced, cut or removed in use. A linked folder works, and an inbox or journal that's linked out of the folder is refused with an error.
- Odd ids, ticket names, tickets, readings and times, and a car of 20,000 pots.

## 2027-01-09, at 01a84b9 (the same code, where the first review didn't look)
Two bugs. The first takes damage to the journal, and the second costs only a needless check. The bug and the questions above are still open.

### Bug: damage near the journal's end erases more than its last line
**Input.** With demo/kiln.json in `w`, and the demo's devices running as in README.md:

```sh
tmp/main add w urn --weight-kg 10 --floor-cm2 100 --wall-mm 10
tmp/main add w jar --weight-kg 10 --floor-cm2 100 --wall-mm 10
timeout 1 tmp/main run w    # both arrive, and nothing is pushed yet
tmp/main withdraw w urn
tmp/main rush w jar
# Spoil one byte, the newline that ends the last line but one.
python3 -c 'j = bytearray(open("w/journal", "rb").read()); j[j.rindex(b"\n", 0, -1)] = 32; open("w/journal", "wb").write(j)'
timeout 4 tmp/main run w
```

**Right answer.** The worker refuses to start, and leaves the file alone. NOTES.md says that it "won't start if the journal is damaged before its last line", and the owner has only agreed to losing that one line.

**What it did.** It logged `dropping the journal's last line, which is incomplete`, cut off both the withdrawal and the rush, and pushed the withdrawn urn into the kiln. With a journal's last 2 KB overwritten by zeros, it logged the same and dropped 18 lines. Eight waiting pots were then gone from `status` and never fired, and their tickets had already been deleted. I made the damage by hand. A crash alone doesn't cause it.

### Bug: the meter can get a new call for a withdrawn pot
**Input.** Use a meter that keeps its connections open (HTTP/1.1), which the demo's doesn't. Add `jar`, and a second after its check add `urn`, so that the urn's check goes over the same connection. While the meter holds that call, run `withdraw w urn`, which exits 0. Then have the meter close the connection without an answer, as it would if it crashed.

**Right answer.** No more calls for the urn. NOTES.md says that once a pot is withdrawn, "the meter gets no new call for it (one that's under way runs out)", and the ticket for `withdraw` asked for that.

**What it did.** As soon as the connection closed, it opened another and sent a new `POST /checks` for the urn. It did so in four tries of four, from 0.3 to 12 s after `withdraw` had exited. The reading was ignored, and the urn stayed out.

### For the owner to decide
I saw each of these.
1. **Should the train stand while the log is blocked?** After Ctrl-S in the worker's terminal, a push that was due in half a second waited until Ctrl-Q, and `rush` failed with "busy". A pipe that nobody reads does the same once it's full. The pots stay in the fire meanwhile.
2. **Should there be a way out of a mistyped stay?** With `seconds` of 60,000 and an urn inside, I corrected kiln.json, asked for a drain and restarted. The old times still held, as README.md says, so `plan` had the urn in the fire for 50 hours more, and no new pot can go in until then.
3. **Should a jammed pusher be reported?** One that kept answering with the push before was asked for five minutes, with nothing in the log. `status` only says that the push is under way, and not since when.
4. **How long may the pusher take to answer?** README.md gives the meter five minutes, and the pusher no limit, but the worker gives up on it after about 10 s. With one that took 35 s over every answer, push 1 was made and never confirmed, so the train stood. The log did say so.
5. **Should the steps for mending a mismatch cover the ordered car?** I reset the pusher's count, as if it had lost it, and the worker stopped on its order for `urn`. The urn never went in, but `status` has it under `push 5 is under way`. NOTES.md says to add again only the pots that are listed as waiting, which leaves it out.
6. **Should a missing line be noticed?** With a `withdrawn` line deleted from the middle of the journal, `status` exited 0 and listed the pot as waiting again.
7. **May an id begin with `-`?** For a pot named `-h`, `withdraw w -h` prints the help and exits 0, and the pot goes in. Also, `add` with `--wall-mm 35 --wall-mm 1` takes the 1 without a word.

### What else I tried, and found right
- Upgrades in mid-firing, through five earlier versions to this one: 30 runs with 1,440 pots, 240 kills, withdrawals, and changing limits and holds. Every journal was read, no stay was short, and no pot was lost or fired twice.
- A meter that takes 70, 200 or 290 s is heard, and one that takes 310 s is asked again. A drain ends while a check hangs. Devices' URLs may have a path or a query.
- 100,000 tickets at once beside a moving train: `withdraw` took 1 s, and no push was over 1 s late. `rush` took under 1 s on a journal of 2.6 million readings. `plan` took under 1.5 s for 5,000 pots, with 10,000 positions or with 50 bands.
- Times of up to 300 years. Tickets with a byte order mark, a repeated key, deep nesting, huge exponents, other encodings, hard links, and names that aren't UTF-8.
- `chmod`, a hard link or a backup of the journal in use, and removing the inbox or `worker.lock`. A journal with CRLF line ends is read, and one that's doubled is refused. The worker runs with its log closed or on a full device.
- A kiln.json that's linked out of the folder is refused with an error.
