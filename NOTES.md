# Notes

## Open questions about the spec
None.

## Rules that must always hold
1. The number of birds never changes, and no two share a cell.
2. A bird leaves only if the birds that are really standing remain connected, however many are walking.
3. The bird that's sent is the coldest free one. In the huddle as it will be once every walker has settled, its new place is warmer than the one it leaves, and it has fewer than four neighbors if any other bird is walking. A walker that settled at the start of this tick isn't walking.
4. Once a bird sets off, nothing stops it or changes its route. It takes one step in every tick, until it arrives or the record ends. Each step goes into a cell that was empty when the tick began, beside a bird that's standing in that tick.
5. No more than K birds walk at once, where K is from `--walkers`, or is 1 without it.
6. Each bird's inside, edge and walking times add up to the full run, and each tick is counted under what the bird did. `--in-minutes` changes only the table's header and those three times. They still add up, and each is less than a minute away from the real one, so a time of no ticks is 0.
7. The picture, the summary and the table show what happened: they agree with the run. No row of weather is skipped.
8. Every bird is in view for the whole run. No panel hides one, and the scene's border cuts none off. Only the trail may be cut off, and not the ring or its number.
9. These are refused before anything is simulated, so nothing is printed on standard output, and no file is made or changed. The first that applies is reported.
   - A wrong option exits with 2. That includes one that's beyond a limit in README.md, and `--in-minutes` without `--table`.
   - Bad weather exits with 2. That includes a value that's beyond a limit, and a cell with a line break in it, which is reported with the line where the first such cell begins.
   - An output that would overwrite the weather, or two outputs that name one existing file, exit with 2, even if the shell redirected them.
   - An output that's a folder, or whose folder doesn't exist, exits with 3 and its path.
   - Two outputs that name one new file exit with 2. A link to a file that doesn't exist yet counts as a name of that file.

## Other rules that a user would notice
Birds:
- Birds start warm, packed in a disk. They're numbered outward from the middle.
- With no wind there's no sheltered side, and nobody sets off.
- Walkers that arrive in the same tick settle in the order in which they set off.
- A bird that gives way tries no other place or route in that tick, and the next coldest is considered.
- Heat loss and tints go by where birds really are, and not by their plans.
- Heat loss is rounded to a microwatt, so places that mirror each other across the wind are equally warm. Of equally warm places, the nearest is the one that's fewest steps away.
- The grid can pull the huddle to one side of the wind: by about 20 degrees for 60 birds, and up to about 50 for three.

Weather:
- A cell that can't be read as a number, such as `west` or `1e999`, is refused with its column and line, but not its range. So are `minutes` of 2^63 or more.
- In a quoted cell, a carriage return by itself counts as a line break.
- A column that's needed is refused if it's given twice.

Outputs:
- The same input always gives the same output.
- For `--in-minutes`, a bird's times are rounded down, and the minutes left over go to those that lost the most. Of times that lost the same, the one further left in the table goes up.
- The scene keeps one scale for the whole run, which fits the huddle at its widest. On the sample night with one walker, birds are at least as wide as test/in_view.py lists.
- Tints use a fixed scale, from orange at 40 W to blue at 200 W. The last frame is held for four seconds.
- The shell's `> FILE` empties that file before the program starts, so no refusal can save it.
- On a disk that ignores case, new outputs such as `both` and `BOTH` are only found to be one file once the picture is saved. The table is then refused, with exit 2.

Speed:
- On the sample night, 1,000 birds with `--walkers auto` take a minute at most.
- For 500 birds with `--walkers auto`, three days of `4320,270,12,-35` take at most twice as long as with `wind_from` 0.
- For 1,000 birds, a cold, nearly still week takes at most twice as long as the same record at 12 m/s, whether it's one row or a row for each hour.
