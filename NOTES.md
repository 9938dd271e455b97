# Notes

## Open questions about the spec
- **Does priority beat being at home?** The spec says both "by priority" and "fills home periods first". Here home comes first: spilled work only gets the room that a period's own amounts left. So an urgent amount can go unserved while a less urgent one is served in its own home period.
- **Is there only one direction?** The caller chooses later, earlier, or one and then the other. With a single direction, the limits on the other side are ignored, and "every period it could reach" means those on the chosen side.
- **Has an amount expired when the periods run out before its shelf life does?** Here it hasn't. It's listed as unserved but not expired, and stays in the last period's backlog.
- **Should a tie count limits that reach past the plan?** Here it does, so work can expire that had no other chance, in favor of work that had one. Take capacities [1, 1], `:earlier_then_later`, and two amounts of 1 in period 0. The one with `max_late: 1` gets period 0, the one with `max_early: 1` expires, and period 1 stays empty. Cutting each limit off at the ends of the plan would serve both, but then a plan's length could change who wins a tie.
- **Should placed work move to let more be served?** Here it doesn't. Take capacities [0, 1, 1], `:later`, and two amounts of 1 in period 0. An urgent one with `max_late: 2` gets period 1, a less urgent one with `max_late: 1` expires, and period 2 stays empty. Serving both would make the urgent one later.

## Rules that must always hold
1. No unit is lost or made up: each amount's placed and unserved parts add up exactly to the original.
2. No period is given more than its capacity.
3. Nothing moves beyond its limits, or against the chosen direction.
4. An amount that can't be split is placed whole or not at all.
5. Nothing is turned away while there's room for it: a divisible amount is left unserved only when every period it could reach is full, and any other only when none of them has room for all of it.
6. Nobody jumps the queue: a period serves its own amounts before spilled ones, and within each of those groups, higher priorities first. That holds for each period that an amount would rather have: its home, and then the nearest, on the first side before the second.
7. The backlog after a period is exactly the work that's due by then, and is neither done nor expired.

## Other rules that a user would notice
- An amount of 0 is accepted, and is listed neither as placed nor as unserved.
- An amount has at most one placement in a period, and at most one entry in `unserved`.
- With two directions, a tie in priority goes by the limit on the first side, and then by the limit on the second. Limits count in full, even where they reach past an end of the plan. There `unlimited` is just the largest Int, so of two unlimited amounts that spill later, the one with the earlier home goes first.
- With the direction `:earlier`, unserved work expires after its home period, so the backlog is always 0.
- If the input has several faults, the first bad capacity is reported, or else the first bad amount. Within an amount, its quantity comes first, then its limits, and then its home. A total that's too large is reported only when there's no other fault.
