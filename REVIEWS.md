# Reviews

## 2027-01-09, of b5bb196
One bug, of speed. No wrong answer, lost data or panic was found.

### Bug: a cold, nearly still spell takes minutes where a gale takes seconds
The input is one week for 1,000 birds, with one walker:

    printf 'minutes,wind_from,wind_speed,temperature\n10080,270,0.2,-45\n' | tmp/main - --birds 1000 --out huddle.svg

It should take seconds. The same row takes 6 or 7 seconds with a wind of 0, 0.5, 1 or 12 m/s, and nothing happens in most of this run: its 94 walks are all in the first day.

It took 152 seconds, and printed nothing meanwhile. The wind needn't be steady: a week of hourly rows, at 0.1 to 0.3 m/s and -40 to -48 °C with a shifting wind, took 82 seconds, and another took 96. For 31 days of the row above, 500 birds took 329 seconds, against 16 at 12 m/s, though README.md gives "minutes" for twenty times as many. Eight hours of that row for 1,000 birds still take under a second.

### For the owner to decide
- **One refusal makes a file.** If `both` doesn't exist yet, `--out both --table both` does the whole run, saves the picture, and only then exits with 2. A test expects that, and nothing is lost. But the last ticket says that a wrong option makes no file.
- **Ditto marks in an ignored column can hide a row.** Of four 60-minute rows whose notes are `snow`, `"`, `"` and `clear`, the third is lost without warning, and the run has 1,080 ticks instead of 1,440. That's valid CSV, since the two marks quote what's between them, but README.md says that no row is skipped. It takes a file written by hand.
- **A wrong reading that's within its range is believed,** as README.md says of -9.9 °C and a `wind_from` of 99.9. So is a file that's cut short in its last number: without its last two bytes, the sample night ends at -2 °C instead of -29, and the run exits with 0.
- **A time in the table isn't always its nearest minute,** as README.md says. On the sample night, birds 2, 9, 17 and 18 each have one that's 40 seconds over, so those will differ from tables that were worked out by hand.

### What was tried
- A separate model of the rules in README.md and NOTES.md, with the program's heat formula, on 1,500 random records with 1 to 90 birds and a limit of 1 to 100 walkers. Both kinds of table, and the summary's percentages and most walking at once, agreed every time. `--in-minutes` never changed the picture or the summary.
- About 50 odd weather files: byte-order marks, line endings, quotes, repeated columns, decimal commas, empty cells, NaN, huge numbers and a record given twice.
- About 40 command lines: `--in-minutes` misused, links, redirects, pipes, the program piped into itself, and outputs that can't be written.
- Frames of the picture in Chromium, for 3 to 10,000 birds, and for up to 31 days.
- 44,640 rows of weather for 37 birds, and a night for 10,000 with `--walkers auto`. 31 days for 10,000 birds wasn't run.
