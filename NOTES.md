# Notes

## Open questions
- **Can a pot stay too long in a zone?** The spec gives only minimum times, so there's no maximum: thin pots wait as long as the thick ones that share the tunnel, and no empty cars are put between them.
- **Is floor space an area?** It's taken to be one, and shapes aren't packed. So a pot's figure has to include the room that's wasted around it.
- **How do the meter, the pusher and the drying room talk?** The spec doesn't say. README.md gives the interfaces that were chosen.
- **Does a passing check go stale?** Here it lasts until the worker is started again.

## Rules that must always hold
1. The train never moves until every pot has had the time that it needs where it stands.
2. No pot enters the kiln without a passing moisture check.
3. No car carries more weight, or more floor's worth of pots, than it's built for.
4. No push is made twice or left out of the record, whatever crashes or gets lost.
5. No pot is lost, fired twice or passed over forever, and its history says what happened to it.
6. Once I ask for a drain, no new car is loaded, and every pot in the tunnel comes out fully fired.
