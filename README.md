# Taking Turns in the Huddle

This command shows how a penguin huddle can be fair without a leader. You give it a number of birds and a record of wind and temperature. It draws an animation of the huddle creeping downwind, as its coldest members walk around to the sheltered side, and it measures how evenly the cold is shared.

## Run it
From this folder, build the program, and run 37 birds through the sample night:

    stet build
    tmp/main weather/winter-night.csv --birds 37 --out huddle.svg --table ticks.csv

It prints a summary on standard error:

    37 birds, 2,880 ticks, 314 walks
    Time outside: from 41% to 91% of the run
    Evenness of time outside: 91%
    Evenness of heat lost: 95% (68% if nobody moved)

A tick is ten seconds. Time outside is time on the edge or walking. Evenness is one minus the Gini coefficient, so 100% means equal shares.

Open huddle.svg in a browser, where it plays in a loop, with no script. The birds are tinted by warmth, and one is ringed and leaves a trail, beside a chart of everyone's time outside. Every bird is in view for the whole run, with the weather, a map and the key beside the scene. A viewer that doesn't animate shows the end of the run.

The table, ticks.csv, gives each bird's inside, edge and walking ticks, its walks and the heat that it lost.

## The weather
The weather is a CSV file with a row for each spell. Give `-` in place of its name to read standard input.

    minutes,wind_from,wind_speed,temperature
    60,270,8,-24
    30,315,20.5,-33

| Column | What it holds | Limits |
|-|-|-|
| `minutes` | How long the spell lasts, in whole minutes | at least 1 in each row, and at most 44,640 in all, which is 31 days |
| `wind_from` | Where the wind comes from, in degrees clockwise from north | from 0 to 360 |
| `wind_speed` | The wind's speed, in meters a second | from 0 to 90 |
| `temperature` | The air's temperature, in °C | from -90 to 60 |

Both ends of a range are allowed, and other columns are ignored. No reading is guessed, and no row is skipped. So a file is refused if it has the 999.9, 99.9 or -99.9 that a station writes for a missing wind speed or temperature.

A row is one line. A cell may be quoted, but one with a line break in it is refused, in any column or the header, and the message gives the line where the first such cell begins. That rules out a note of two lines, and a bare `"` as a ditto mark.

## Warnings
The program can't tell that these records are wrong:
- **A marker inside a column's range is believed.** A temperature of -9.9 or a `wind_from` of 99.9 can't be told from a reading.
- **A file that's cut short in its last number is believed.** Without its last two bytes, the sample night ends at -2 °C instead of -29, and the run succeeds.

Look at a picture before you show it:
- **A run can come out uneven,** since fairness isn't forced. In a steady wind, a bird can be outside all night, and in a very light wind the turns can stop altogether.
- **A big huddle needs a long record** before everyone has had a turn. After the sample night with `--walkers auto`, some of 3,000 birds have never been outside, and the cold is shared less evenly than if nobody had moved.
- **Some steady winds draw a huddle out into a long band.** With `--birds 500 --walkers auto`, the row `1440,3,12,-25` ends in one that's about 85 cells long.
- **A row for every minute makes a long picture heavy to play.** For 37 birds in Chromium with no GPU, a week of such rows played at 9 frames a second, and 31 days played at 1, after 18 seconds of loading. With hourly rows, 31 days played at 60.
- **The model is an illustration.** It isn't fitted to real penguins, so don't quote its kilojoules as measurements.

Allow time for a large run:
- **Nothing is printed until it's done.** A record of 31 days takes seconds for 37 birds, and minutes for 10,000.
- **More walkers take longer, and make a larger picture.** With `--walkers auto`, the sample night takes about 2 seconds for 1,000 birds, and 20 for 10,000. At that rate, 31 days of 10,000 birds would take half an hour, and make a picture of some 700 MB.
- **Cold, nearly still weather can be slower.** It takes about as long as a gale, or up to about four times as long if it changes every minute.

## Options
| Option | What it does |
|-|-|
| `-n`, `--birds N` | Sets how many birds there are, from 1 to 10,000, and is required. For an eight-hour record, 20 to 60 show the turns best, or hundreds with `--walkers auto`. |
| `--walkers K` | Sets how many birds may walk at once, as a whole number from 1 to 100, even if there are fewer birds. `auto` is one for every 25 birds, rounded up, and 100 at most. By default it's 1. |
| `-o`, `--out FILE` | Saves the SVG. Without it, the SVG is printed. |
| `--table FILE` | Saves the table, as CSV. |
| `--in-minutes` | Gives the table's three times in whole minutes instead of ticks. It's refused without `--table`. |
| `--follow BIRD` | Chooses the bird to follow, from 1 to N. By default it's the first one that walks. |
| `--speed TICKS` | Sets the ticks played in each second. At the default of 12, an hour takes 30 seconds. |

### Several walkers
With one walker at a time, most birds of a big huddle never get a turn, and 500 share the sample night's cold only 81% evenly. With `--walkers`, a procession goes down the flanks:

    tmp/main weather/winter-night.csv --birds 500 --walkers auto --out huddle.svg

Whenever the option is given, even as 1, the summary ends with two more lines:

    500 birds, 2,880 ticks, 1,339 walks
    Time outside: from 5% to 59% of the run
    Evenness of time outside: 73%
    Evenness of heat lost: 92% (80% if nobody moved)
    Most walking at once: 20 (limit 20)
    Heat lost in all: 113% of the loss if nobody moved

The first is the most birds that moved in any one tick, and the second compares all the birds' heat. More walkers cost heat, since every walker feels the wind and shelters nobody.

While any bird is walking, those with four or more neighbors stay where they are, which keeps the huddle compact in most winds. With `--birds 500 --walkers auto`, at least 390 birds are inside all through the three days of `4320,270,12,-35`.

### The table in minutes
For visitors, `--in-minutes` gives the table's times in whole minutes. A minute is six ticks. The picture and the summary stay the same.

    tmp/main weather/winter-night.csv --birds 37 --out huddle.svg --table minutes.csv --in-minutes

The table begins:

    bird,inside_minutes,edge_minutes,walking_minutes,walks,heat_lost_kj
    1,188,279,13,8,2831.9
    2,236,234,10,7,2540.2
    3,206,260,14,8,2672.1
    4,45,419,16,11,3902.5

Each time is less than a minute away from the real one, and each bird's three times add up to the whole run, which here is 480 minutes. To keep that so, a time isn't always rounded to its nearest minute. Bird 2 spent 235, 234 and 10 minutes, and 20 seconds more of each, so one of them has to go up.

## When it refuses
The program exits with 2 for a wrong option or bad weather. That includes anything beyond the limits above, one file for both outputs, and an output that would overwrite the weather. It exits with 3 if an output can't be written.

Wrong options, bad weather and an output that's a folder, or whose folder doesn't exist, are all found before the run starts. Nothing is then printed on standard output, and no file is made or changed. Other failures, such as a full disk, may only show once the run is over.

## The model
The birds stand on a hexagonal grid, and a walking bird crosses one cell in each tick. Every standing bird shelters the cells behind it. A bird's heat loss grows with the cold, its open sides and the wind that reaches it, and how cold it feels follows that loss with a lag.

In each tick, the walkers that have arrived settle. Then, if fewer are walking than `--walkers` allows, the coldest free bird sets off around the edge for the warmest place downwind. Then every walker takes a step.

A bird plans its walk in the huddle as it will be once every walker has settled. It gives way, and stays for that tick, if another bird is walking and it has four or more neighbors in that huddle. It also does if leaving would split the standing birds, or if its walk or one under way couldn't be finished. That is, if a walker would step into a cell that wasn't empty as the tick began or that another enters, would step away from the standing birds, or would close off a hole.

Nothing in the model aims at fairness. Birds only seek warmth, and the program reports what comes of it.

## What's proved and what's tested
These are proved, for any number of birds or walkers and any weather within the limits. K is the number from `--walkers`.

The run:
- No run is started with a number of birds or walkers, a total of minutes, a wind speed or a temperature that's beyond its limit.
- No run is started until the weather has been read and the outputs have been checked. That check changes no file, and the picture and the table are only printed or saved after the run.
- A run never loops forever. It may still be slow, or crash, as by running out of memory.
- `auto` is one walker for every 25 birds, rounded up, and 100 at most.

How birds move:
- The number of birds never changes, and no two share a cell.
- The standing birds are always connected, so a bird leaves only if the others remain so.
- No more than K birds walk at once, and at most one sets off in a tick. No two aim for one place.
- Only walkers move. Each step is to a neighboring cell that was empty when the tick began, and is beside a standing bird.
- Every walker takes the next step of its route in every tick, whatever the weather or the other birds do. So it arrives, unless the record ends first.

Whose turn it is:
- In a wind, a bird that may leave plans to walk to the warmest place downwind that it can reach and settle in, if that's warmer than its own. Otherwise it has no plan, and stays. It judges all this by the huddle as it will be once every walker has settled.
- While any bird is walking, none sets off that has four or more neighbors in the huddle as it will be.
- Any other bird with a plan is *free* if it may leave the birds that are standing now, and its walk and all those under way could be finished. Otherwise it gives way. It never has to when nobody is walking.
- A bird's *chill* is the heat that it has been losing lately, in the cells where it really was. When fewer than K are walking, the free bird with the worst chill sets off if that's over 80 W, and no other does. In a tie, the lowest number goes.

Each bird's times:
- Its inside, edge and walking ticks add up to the full run. A tick counts as walking just when the bird moved, and as inside just when it stood with standing birds on all six sides.
- Rounded for `--in-minutes`, its three times still add up to the run, and each is less than a minute from the real one. So a time of no ticks is 0.

Where the proofs stop:
- **Input.** The limits are proved of the values that were read. Reading the weather and the options is only tested. So is that input within the limits is accepted, that the run gets the birds and the K that were asked for, and that each spell's weather is used in its turn.
- **Heat.** "Chill", "warmer" and "downwind" go by the model's estimates, which are only tested. A place is judged as the bird sets off, so it may not be warmer when the bird arrives.
- **Where a bird may leave or settle.** It may do so only where its neighbors form one unbroken arc. That this keeps the others connected is proved. That it closes off no hole, and rules out no bird on the edge and no place that would be safe, is only tested. So the proofs alone don't show that anyone ever walks, or that the huddle creeps downwind.
- **Shape and speed.** That the huddle stays compact, and how long a run takes, are only tested, and only in some weather.
- **Routes.** That a route is a shortest one, and that the nearest of equally warm places is taken, are only tested, against a plain search.
- **Output.** All that's printed or drawn is only tested, including the table's rows, which of a bird's times is rounded up, and that `--in-minutes` changes nothing else. So are the counts of walks and heat lost, the heat lost if nobody moved, the measures of evenness, and which bird is followed.
- **Files and exit codes.** The exit codes are only tested. So is that input beyond a limit is refused with a reason and writes nothing, that an output never replaces the weather or the other output, and which outputs the check refuses.

It's checked on every run that each bird's starting cell is empty and touches the birds placed before it.

The tests compare each figure of the summary and the table with the run, and check who gives way by playing the walks out a tick at a time. They play the SVG back, and compare its birds, tints, trail, strip and bars with the run at every tick, and its lines of evenness and its map at every minute. They also check at every tick that each bird is inside the scene's border and clear of the panels. They read the SVG's text, and don't use a browser.

To check all this, run `stet prove`, and then `stet test --scripts`. Each module's tests are beside it in src/, those of the whole command are in src/command/, and the scripts in test/ run the built program.
