# Notes

## Open questions about the spec
None.

## Rules that must always hold
1. The number of birds never changes.
2. No two birds share a cell.
3. A bird leaves only if the birds that are really standing remain connected, however many are walking.
4. Once a bird sets off, nothing stops it or changes its route. It takes one step in every tick, until it arrives or the record ends. Each step goes into a cell that was empty when the tick began, beside a bird that's standing in that tick.
5. Each bird's inside, edge and walking ticks add up to the full run, and each tick is counted under what the bird did. With `--in-minutes`, its three times in the table still add up to the full run.
6. The bird that's sent is the coldest free one, and its new place is warmer than the one it leaves, in the huddle as it will be once every walker has settled.
7. The picture, the summary and the table show what happened: they agree with the run.
8. Input beyond a limit in README.md is refused with exit 2, before anything is simulated. Nothing is printed on standard output, and no file is made or changed.
9. Every bird is in view for the whole run. No panel hides one, and the scene's border cuts none off. Only the trail may be cut off, and not the ring or its number.
10. No more than K birds walk at once, where K is from `--walkers`.
11. Without `--walkers`, K is 1, and the summary has no lines about the cost of walking. Having the option changes no output of such a run, and doesn't slow it.
12. With `--in-minutes`, each time in the table is less than a minute away from the time that the bird really spent that way. So a time of no ticks is 0.
13. `--in-minutes` changes only the table's header and its three times. Without `--table` it's refused, as in rule 8.
14. While any bird is walking, no bird sets off that has four or more neighbors in the huddle as it will be once every walker has settled. A walker that settled at the start of this tick isn't walking.
15. A row of weather is one line, and none is skipped. A cell with a line break in it is refused, as in rule 8, with the line where the first such cell begins.
16. An output that's a folder, or whose folder doesn't exist, is refused with exit 3 and its path, before anything is simulated. Nothing is printed on standard output, and no file is made or changed. Wrong options and bad weather come first.
17. Two outputs that name one file are refused as in rule 8, whether or not that file exists yet.

## Other rules that a user would notice
- Fairness isn't forced. Birds only seek warmth, and the program reports what comes of it.
- In each tick, walkers that have arrived settle, in the order in which they set off. Then at most one bird sets off, if fewer than K are walking. Then every walker steps, the new one too.
- A bird plans in the huddle as it will be once every walker has settled. It has a plan if, in that huddle, it's on the edge, the others stay connected without it, and it can reach a warmer place downwind. So no two birds aim for one place.
- A bird with a plan is free unless it has to give way. It gives way just when rule 14 says so, when the birds really standing would come apart, or when its walk or one under way couldn't be finished if nobody else set off. A walk can't be finished if a step would break rule 4, if two walkers would enter one cell, or if it would close off a hole.
- A bird that gives way tries no other place or route in that tick, and the next coldest is considered.
- Heat loss, tints and the counts of ticks go by where birds really are, and not by their plans.
- The heat model is an illustration with plausible shapes, and isn't fitted to measurements of real penguins.
- Birds start warm, packed in a disk. They're numbered outward from the middle.
- A bird that has been losing 80 W or less is comfortable, and stays. So nobody moves in mild weather.
- With no wind there's no sheltered side, and nobody sets off. In a very light wind there may be no warmer place either.
- A walker keeps its route if the weather changes on the way. Every walker feels the wind, and shelters nobody.
- No bird settles where it would close off a hole.
- Of equally cold birds, the lowest number goes. Of equally warm places, the one that's fewest steps away is taken.
- Heat loss is rounded to a microwatt, so places that mirror each other across the wind are equally warm.
- The grid can pull the huddle to one side of the wind: by about 20 degrees for 60 birds, and up to about 50 for three.
- A cell that can't be read as a number, such as `west` or `1e999`, is refused with its column and line, but not its range. So are `minutes` of 2^63 or more.
- In a quoted cell, a carriage return by itself counts as a line break.
- A column that's needed is refused if it's given twice.
- Rounding each time to its nearest minute would break rule 5. So a bird's times are rounded down, and the minutes left over go to those that lost the most. Of times that lost the same, the one further left in the table goes up.
- The same input always gives the same output.
- On the sample night, 1,000 birds with `--walkers auto` take a minute at most.
- For 500 birds with `--walkers auto`, three days of `4320,270,12,-35` take at most twice as long as with `wind_from` 0.
- For 1,000 birds, a cold, nearly still week takes at most twice as long as the same record at 12 m/s, whether it's one row or a row for each hour.
- The scene keeps one scale for the whole run, which fits the huddle at its widest. On the sample night with one walker, birds are at least four fifths of the widths that test/in_view.py lists.
- Tints use a fixed scale, from orange at 40 W to blue at 200 W. The last frame is held for four seconds.
- An output that would overwrite the weather or the other output is refused, even if the shell redirected it. But `> FILE` empties that file before the program starts.
- A link to a file that doesn't exist yet counts as a name of that file. Two names of one file in a missing folder are refused for the folder, with exit 3.
- On a disk that ignores case, new outputs such as `both` and `BOTH` are only found to be one file once the picture is saved. The table is then refused, with exit 2.
