# Notes

## Rules that must always hold
These hold for the plans of both `spill` and `make_way`, unless they name one.

1. No unit is lost or made up: each amount's placed and unserved parts add up exactly to the original.
2. No period is given more than its capacity.
3. Nothing moves beyond its limits, or against the chosen direction, as seen from its home.
4. An amount that can't be split is placed whole or not at all.
5. Nothing is turned away while there's room for it: a divisible amount is left unserved only when every period it could reach is full, and any other only when none of them has room for all of it.
6. The backlog after a period is exactly the work that's due by then, and is neither done nor expired.
7. In `spill`, nobody jumps the queue: a period serves its own amounts before spilled ones, and within each of those groups, higher priorities first. That holds for each period that an amount would rather have: its home, and then the nearest, on the first side before the second.
8. No move or return costs anybody their work: `make_way` serves every amount at least as much as `spill` does.
9. If every amount is divisible, no plan within the same capacities and reaches serves more in total than that of `make_way`.
10. A return only takes work to a period that its amount would rather have, and after making way, no placement would fit whole into the spare room of such a period.
11. The result of `make_way` can be carried out on the plan of `spill`. No step takes work that isn't there or puts a period over its capacity, and the last leaves exactly the final plan's placements. So each amount's newly served parts add up to exactly what it gained.

## Other rules that a user would notice
- An amount of 0 is accepted, and is listed neither as placed nor as unserved.
- In a tie in priority, `unlimited` counts as the largest Int. So of two unlimited amounts that spill later, the one with the earlier home goes first.
- Of one amount's faults, its quantity is reported first, then its limits, and then its home.
- A chain never moves the amount being helped, enters a period twice or returns to the one being freed.
- A chain's divisible moves all carry the least of the room still needed, each moving amount's placement and the spare room at the end. The placement of a last amount that can't be split counts too.
- Chains with equally few moves are compared move by move, starting at the period being freed.
- A move may take work back toward its home, so with `:later` it can go to an earlier period, though never to one before its home.
- Room that a whole move frees beyond the need becomes spare, and work may return to it.
- Unserved work that gets room after the returns takes it in its own order of periods.
