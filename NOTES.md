# Notes

## Open questions about the spec
None.

## Rules that must always hold
1. The number of birds never changes.
2. No two birds share a cell.
3. A bird leaves only if the others remain connected.
4. A bird walks only through empty cells, one cell in each tick, and keeps to the huddle's edge until it arrives.
5. Each bird's inside, edge and walking ticks add up to the full run, and each tick is counted under what the bird did.
6. The bird that's sent is the coldest free one, and its new place is warmer than the one it leaves.
7. The picture, the summary and the table show what happened: they agree with the run.
8. Input beyond a limit in README.md is refused with exit 2, before anything is simulated. Nothing is printed on standard output, and no file is made or changed.
9. Every bird is in view for the whole run. No panel hides one, and the scene's border cuts none off. Only the trail may be cut off, and not the ring or its number.

## Other rules that a user would notice
- Fairness isn't forced. Birds only seek warmth, and the program reports what comes of it.
- A bird is free if it's on the edge, the others stay connected without it, and it can reach a warmer place downwind.
- One bird walks at a time, for now, so "the others" means all of them. A big huddle therefore needs a long record before everyone has had a turn.
- The heat model is an illustration with plausible shapes, and isn't fitted to measurements of real penguins.
- Birds start warm, packed in a disk. They're numbered outward from the middle.
- A bird that has been losing 80 W or less is comfortable, and stays. So nobody moves in mild weather.
- With no wind there's no sheltered side, and nobody sets off. In a very light wind there may be no warmer place either.
- A walker keeps its route if the weather changes on the way. It feels the wind, and shelters nobody.
- No bird settles where it would close off a hole.
- Of equally cold birds, the lowest number goes. Of equally warm places, the one that's fewest steps away is taken.
- Heat loss is rounded to a microwatt, so places that mirror each other across the wind are equally warm.
- The grid can pull the huddle to one side of the wind: by about 20 degrees for 60 birds, and 40 for three.
- A cell that can't be read as a number, such as `west` or `1e999`, is refused with its column and line, but not its range. So are `minutes` of 2^63 or more.
- A column that's needed is refused if it's given twice.
- The same input always gives the same output.
- The scene keeps one scale for the whole run, which fits the huddle at its widest. On the sample night, birds are at least four fifths of the widths that test/in_view.py lists.
- Tints use a fixed scale, from orange at 40 W to blue at 200 W. The last frame is held for four seconds.
- An output that would overwrite the weather or the other output is refused, even if the shell redirected it. But `> FILE` empties that file before the program starts.
