# Reviews

## 2027-01-09, of b5bb196
One bug, of speed. No wrong answer, lost data or panic was found.

### Bug: a cold, nearly still spell takes minutes where a gale takes seconds
The input is one week for 1,000 birds, with one walker:

    printf 'minutes,wind_from,wind_speed,temperature\n10080,270,0.2,-45\n' | tmp/main - --birds 1000 --out huddle.svg

It should take seconds. The same row takes 6 or 7 seconds with a wind of 0, 0.5, 1 or 12 m/s, and nothing happens in most of this run: its 94 walks are all in the first day.

It took 152 seconds, and printed nothing meanwhile. The wind needn't be steady: a week of hourly rows, at 0.1 to 0.3 m/s and -40 to -48 °C with a shifting wind, took 82 seconds, and another took 96. For 31 days of the row above, 500 birds took 329 seconds, against 16 at 12 m/s, though README.md gives "minutes" for twenty times as many. Eight hours of that row for 1,000 birds still take under a second.

### For the owner to decide
- **One refusal makes a file.** If `both` doesn't exist yet, `--out both --table both` does the whole run, saves the picture, and only then exits with 2. A test expects that, and nothing is lost. But the last ticket says that a wrong option makes no file.
- **Ditto marks in an ignored column can hide a row.** Of four 60-minute rows whose notes are `snow`, `"`, `"` and `clear`, the third is lost without warning, and the run has 1,080 ticks instead of 1,440. That's valid CSV, since the two marks quote what's between them, but README.md says that no row is skipped. It takes a file written by hand.
- **A wrong reading that's within its range is believed,** as README.md says of -9.9 °C and a `wind_from` of 99.9. So is a file that's cut short in its last number: without its last two bytes, the sample night ends at -2 °C instead of -29, and the run exits with 0.
- **A time in the table isn't always its nearest minute,** as README.md says. On the sample night, birds 2, 9, 17 and 18 each have one that's 40 seconds over, so those will differ from tables that were worked out by hand.

### What was tried
- A separate model of the rules in README.md and NOTES.md, with the program's heat formula, on 1,500 random records with 1 to 90 birds and a limit of 1 to 100 walkers. Both kinds of table, and the summary's percentages and most walking at once, agreed every time. `--in-minutes` never changed the picture or the summary.
- About 50 odd weather files: byte-order marks, line endings, quotes, repeated columns, decimal commas, empty cells, NaN, huge numbers and a record given twice.
- About 40 command lines: `--in-minutes` misused, links, redirects, pipes, the program piped into itself, and outputs that can't be written.
- Frames of the picture in Chromium, for 3 to 10,000 birds, and for up to 31 days.
- 44,640 rows of weather for 37 birds, and a night for 10,000 with `--walkers auto`. 31 days for 10,000 birds wasn't run.

## 2027-01-09, of 3e27c7f
A second look at the same code, where the review above didn't look. One more bug, also of speed. No wrong answer, lost data or panic was found. The bug above is still open.

### Bug: with `--walkers auto`, an ordinary west wind takes minutes where a north wind takes seconds
The input is three days for 500 birds:

    printf 'minutes,wind_from,wind_speed,temperature\n4320,270,12,-35\n' | tmp/main - --birds 500 --walkers auto --out huddle.svg

It should take seconds. The same row with a `wind_from` of 0 takes 16 seconds, though it has over three times as many walks. Nine sample nights in a row, which are also three days, take 16 too.

It took 129 seconds, and printed nothing meanwhile. A week of that row took 338 seconds, against 36 from the north. One day of it for 1,000 birds took 123, against 20 from the north, and against 36 at README.md's rate. The wind needn't be steady: three days of hourly rows, from 260 to 280 degrees at 9 to 15 m/s, took 76 seconds for 500 birds. Eight hours of the row took 8 seconds for 1,000. Unlike the bug above, this needs no rare weather, and with one walker the three days take under 2 seconds.

### For the owner to decide
- **With several walkers, the huddle can unravel until it doesn't look like one.** I saw no rule broken, but README.md recommends `auto` for hundreds of birds, and doesn't warn of this.
  - With the command above and the row `480,270,12,-35`, the night ends with a horseshoe that's open to the wind.
  - With `1440,270,12,-35`, the day ends with a hook 90 cells long, part of it in single file. Only 179 of the 500 birds are inside, against 419 with one walker. They lose 146% of the heat that they would if nobody moved, against 101%. Birds are drawn 5.5 pixels wide for the whole run.
  - On the sample night, `--birds 60 --walkers 100` has nobody inside at 105 seconds into the picture. The evenness chart is then at about 95%, since everyone is cold alike.
- **An output's folder isn't checked until the run is over.** With `--out nope/huddle.svg`, a night for 3,000 birds with `auto` ran for 32 seconds, and then exited with 3 and no summary. A typo would cost the longest runs an hour, by README.md's estimate.
- **A row for every minute makes a long picture jerky.** For 37 birds in Chromium with no GPU, a week of such rows played at 9 frames a second, and 31 days at 1, after 18 seconds of loading. 31 days of hourly rows played at 60.
- **Three birds can drift further off the wind than NOTES.md's 40 degrees.** It's 50 with `--walkers 100` and the row `480,80,0.3,-35`.

### What was tried
- About 1,100 steady winds, from several directions at 0.3 to 90 m/s, for 2 to 500 birds with one walker or many, for up to 31 days. I measured the drift, the scene's scale and the time.
- Nine pictures, most of them of unraveled huddles, read back at every tick. None had a shared cell, a bad step, a split or a hole.
- Ten pictures played in Chromium, including both ends of `--speed` and 44,640 rows. At twelve moments of each, up to 60 birds were in view and where the SVG's text puts them, the trail ended at the followed bird, and one weather reading showed.
- About 30 more command lines: hard links, named pipes, `>(command)`, closed streams, appending, standard error sent to an output, and a full device. A save that was cut short left the old picture whole.
- slow/largest.sh, which is 10,000 birds for 31 days. It passed in 257 seconds.
