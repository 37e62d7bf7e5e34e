# Notes

## Open questions
- **Can a pot stay too long in a zone?** The spec gives only minimum times, so there's no maximum: thin pots wait as long as the thick ones that share the tunnel, and no empty cars are put between them.
- **Is floor space an area?** It's taken to be one, and shapes aren't packed. So a pot's figure has to include the room that's wasted around it.
- **How do the meter, the pusher and the drying room talk?** The spec doesn't say. README.md gives the interfaces that were chosen.
- **Does a passing check go stale?** Here it lasts until the worker is started again. But a push that was ordered before the stop still goes in on its old passes, however long the stop was, since the pusher may have begun it. So a pot that got wet meanwhile is fired, even after a drain or a lower limit in kiln.json. The other way is to repeat the order's number with no pots, and let the pusher's answer say which car went in.
- **Can the train be pushed by hand?** It's taken that it can't. If someone pushes an empty car under the next number, and the worker's next order is empty too, the worker takes that push for its own, and the history shows a stay that the pots didn't get. The other way is to ask the pusher for its count before each order.
- **Should a damaged last line stop the worker?** It looks just like a write that a power cut tore, so it's dropped, with a line in the log. If it was really a pot's arrival, that pot is forgotten. The other way is to refuse to start, so that a power cut may need a person.
- **How is a broken pot withdrawn?** It can't be. It stays in line, and the meter is asked for it without end.
- **Should lower limits in kiln.json turn waiting pots away?** They do, so after a mistyped limit those pots have to be added again. The other way is to keep them waiting.
- **Should `add` refuse an id that has been used?** It doesn't read the journal, so it succeeds, and only the worker's log says that the ticket was rejected.

## Rules that must always hold
1. The train never moves until every pot has had the time that it needs where it stands.
2. No pot enters the kiln without a passing moisture check.
3. No car carries more weight, or more floor's worth of pots, than it's built for.
4. No push is made twice or left out of the record, whatever crashes or gets lost.
5. No pot is lost, fired twice or passed over forever, and its history says what happened to it.
6. Once I ask for a drain, no new car is loaded, and every pot in the tunnel comes out fully fired.

## Other rules
- After a restart, the train's present stay begins again, since the date can't be trusted to say how long it has stood.
- A stay is timed from when the pusher confirms that the push has finished.
- While there are pots in the tunnel, a push that's due takes whatever is ready, and doesn't wait for a full car.
- A push that was ordered before a drain was asked for still goes in, with its pots.
- A drain outlasts a restart. Pots and tickets that it leaves are taken up by the next run. Removing the file `drain` calls it off.
- kiln.json is read at the start. If it has changed, the tunnel is first emptied under the old settings.
- A damp pot is checked again for as long as it takes. A failed call to a device is tried again after 5 seconds, without end. While checks keep failing, they take turns, at most four every 5 seconds, and other pots don't wait in their line.
- A pot that's too heavy or wide for a car, or thicker than every band, is turned away. Its id may be used again.
- Any other id is used only once. It has 1 to 200 letters, digits, `-` or `_`. A ticket that exactly repeats a waiting pot's is dropped.
- A ticket that's malformed, is over 1 MiB, is a link or a pipe, or reuses an id is moved to `rejected/`, and the log says why. If its name is taken there, it gets a number, as in `a.json.2`. Only files named `*.json` are tickets.
- Weights have at most three decimal places. Floor space and walls are whole numbers.
- The worker stops if it can't write the journal, and won't start if the journal is damaged before its last line or another worker has it.
- There's no command to mend a mismatch with the pusher. Empty the tunnel by hand, move the journal to another folder, where `history` can still read it, and set the pusher's count to 0. Then add again the pots that `status` lists as waiting there, since the new journal doesn't have them.
