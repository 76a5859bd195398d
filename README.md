# Taking Turns in the Huddle

Animates a penguin huddle creeping downwind as its coldest members walk around to the sheltered side, and measures how evenly the cold is shared.

    stet build
    tmp/main weather/winter-night.csv --birds 37 --out huddle.svg --table ticks.csv

Open huddle.svg in a browser. It plays in a loop, with no script. The birds are tinted by warmth, and one is ringed and leaves a trail, beside a chart of everyone's time outside. Every bird is in view for the whole run, with the weather, a map and the key beside the scene. A viewer that doesn't animate shows the end of the run. A summary goes to standard error:

    37 birds, 2,880 ticks, 314 walks
    Time outside: from 41% to 91% of the run
    Evenness of time outside: 91%
    Evenness of heat lost: 95% (68% if nobody moved)

Evenness is one minus the Gini coefficient, so 100% means equal shares. Time outside is time on the edge or walking.

| Option | |
|-|-|
| `-n`, `--birds N` | How many birds there are, from 1 to 10,000. For an eight-hour record, 20 to 60 show the turns best, or hundreds with `--walkers auto`. |
| `--walkers K` | How many birds may walk at once, from 1 to 100, even if there are fewer birds. `auto` is one for every 25 birds, rounded up, and 100 at most. By default it's 1. |
| `-o`, `--out FILE` | Where to save the SVG. Without it, the SVG is printed. |
| `--table FILE` | Saves each bird's inside, edge and walking ticks, walks and heat lost, as CSV. |
| `--in-minutes` | Gives the table's three times in whole minutes instead of ticks. It's refused without `--table`. |
| `--follow BIRD` | The bird to follow, from 1 to N. By default it's the first one that walks. |
| `--speed TICKS` | Ticks played in each second. At the default of 12, an hour takes 30 seconds. |

It exits with 2 for a wrong option or bad weather data, and with 3 if an output can't be written.

## The table in minutes
For visitors, `--in-minutes` gives the table's times in whole minutes. A minute is six ticks. The picture and the summary stay the same.

    tmp/main weather/winter-night.csv --birds 37 --out huddle.svg --table minutes.csv --in-minutes

The table begins:

    bird,inside_minutes,edge_minutes,walking_minutes,walks,heat_lost_kj
    1,188,279,13,8,2831.9
    2,236,234,10,7,2540.2
    3,206,260,14,8,2672.1
    4,45,419,16,11,3902.5

Each time is less than a minute away from the real one, and each bird's three times add up to the whole run, which here is 480 minutes. To keep that so, a time isn't always rounded to its nearest minute. Bird 2 spent 235, 234 and 10 minutes, and 20 seconds more of each, so one of them has to go up.

## Several walkers
With one walker at a time, most birds of a big huddle never get a turn, and 500 share the sample night's cold only 81% evenly. With `--walkers`, a procession goes down the flanks:

    tmp/main weather/winter-night.csv --birds 500 --walkers auto --out huddle.svg

Whenever the option is given, even as 1, the summary ends with two more lines:

    500 birds, 2,880 ticks, 1,279 walks
    Time outside: from 6% to 70% of the run
    Evenness of time outside: 71%
    Evenness of heat lost: 91% (80% if nobody moved)
    Most walking at once: 20 (limit 20)
    Heat lost in all: 116% of the loss if nobody moved

The first is the most birds that moved in any one tick, and the second compares all the birds' heat. More walkers cost heat, since every walker feels the wind and shelters nobody. Thousands of birds still need more than one night: after the sample night with `auto`, some of 3,000 have never been outside, and the cold is shared less evenly than if nobody had moved.

## The weather
It's a CSV file, or `-` for standard input, with a row for each spell of weather. Other columns are ignored.

    minutes,wind_from,wind_speed,temperature
    60,270,8,-24
    30,315,20.5,-33

That's whole minutes, the degrees clockwise from north that the wind comes from, meters a second, and °C.

## Limits
| | |
|-|-|
| `--birds` | from 1 to 10,000 |
| `--walkers` | a whole number from 1 to 100, or `auto` |
| `minutes` | at least 1 in each row, and at most 44,640 in all, which is 31 days |
| `wind_from` | from 0 to 360 degrees |
| `wind_speed` | from 0 to 90 m/s |
| `temperature` | from -90 to 60 °C |

Both ends are allowed. Anything beyond them is refused with exit 2 before the run starts, so nothing is printed on standard output, and no file is made or changed. A large run can still be slow, and prints nothing until it's done: 31 days take seconds for 37 birds, and minutes for 10,000. More walkers take longer, and make a larger picture. With `--walkers auto`, the sample night takes about 12 seconds for 1,000 birds, and a minute for 10,000. At that rate, 31 days of 10,000 birds would take over an hour, and make a picture of some 700 MB.

That refuses the 999.9, 99.9 or -99.9 that a station writes for a missing wind speed or temperature. No reading is guessed, and no row is skipped. But a marker inside a column's range, such as a temperature of -9.9 or a `wind_from` of 99.9, can't be told from a reading, so it's believed.

## The model
A tick is ten seconds, and a walking bird crosses one cell in each. Every standing bird shelters the cells behind it. A bird's heat loss grows with the cold, its open sides and the wind that reaches it, and how cold it feels follows that loss with a lag. The model is an illustration, so don't quote its kilojoules as measurements.

In each tick, the walkers that have arrived settle. Then, if fewer than K are walking, the coldest free bird sets off around the edge for the warmest place downwind. Then every walker takes a step. A bird plans its walk in the huddle as it will be once every walker has settled. It gives way, and stays for that tick, if leaving would split the standing birds, or if its walk or one under way couldn't be finished. That is, if a walker would step into a cell that wasn't empty as the tick began or that another enters, would step away from the standing birds, or would close off a hole.

Fairness isn't forced. Birds only seek warmth, and the program reports what comes of it, so a run can come out uneven. In a steady wind, a bird can be outside all night, and in a very light wind the turns can stop altogether. At most one bird sets off in a tick, and at most K walk at once, so a big huddle needs a long record before everyone has had a turn.

## What's proved and what's tested
Proved, for any number of birds or walkers and any weather within the limits. A run never loops forever, but the proofs don't rule out a crash, such as running out of memory.
- No run is started with a number of birds or walkers, a total of minutes, a wind speed or a temperature that's beyond its limit.
- The number of birds never changes, and no two share a cell.
- The standing birds are always connected, so a bird leaves only if the others remain so.
- No more than K birds walk at once, and at most one sets off in a tick. No two aim for one place.
- In a tick, only walkers move, each to a cell beside it that was empty when the tick began, and is on the edge of the standing birds.
- Every walker takes the next step of its route in every tick, whatever the weather or the other birds do. So it arrives, unless the record ends first.
- Each bird's inside, edge and walking ticks add up to the full run. A tick counts as walking just when the bird moved, and as inside just when it stood with standing birds on all six sides.
- When a bird's three times in a run of whole minutes are rounded for `--in-minutes`, they still add up to the run, and each is less than a minute away from its ticks. So a time of no ticks is 0.
- When fewer than K are walking, the coldest free bird sets off if its chill is over 80 W, and no other does. Of equally cold birds, it's the lowest number. This goes by the birds' own chills, each of which follows the heat loss in its bird's cell.
- A bird only sets off in a wind, for a place that's downwind and warmer than the one it leaves. No place downwind that it could walk to and settle in is warmer still, and if it can leave and there's a warmer one, it has a plan. All of this is in the huddle as it will be once every walker has settled.
- A bird with a plan is free just when it can leave the standing birds, and its walk and all those under way could be finished. When nobody is walking, it's always free.
- `auto` is one walker for every 25 birds, rounded up, and 100 at most.

Where the proofs stop:
- The limits are proved of the values that were read. That input within them is accepted, and that a refusal exits with 2, says why and writes nothing, are only tested.
- "Warmer" and "downwind" are by the model's estimates as the bird sets off. The estimates themselves are only tested.
- A bird may only leave or settle where its neighbors form one unbroken arc. That this keeps the others connected is proved. That it holds back no bird on the edge that could safely leave, and closes off no hole, is only tested.
- That a route is a shortest one, and that the nearest of equally warm places is taken, are only tested, against a plain search. Who gives way is also tested against playing the walks out a tick at a time.
- The proofs are about the run and the rounding of its times. Everything that's printed or drawn from them is only tested. So are which of a bird's times go up, and that `--in-minutes` changes nothing else.

Checked at run time: each bird's starting cell is empty and touches the birds placed before it.

Also only tested: reading the weather and the options, that the run gets the K that was asked for, that each spell's weather is used in its turn, the counts of walks and heat lost, the heat lost if nobody moved, the measures of evenness, that the huddle creeps downwind, which bird is followed, that an output never replaces the weather or the other output, and the exit codes. The tests compare each figure of the summary and the table with the run. They play the SVG back, and compare its birds, tints, trail, strip and bars with the run at every tick, and its lines of evenness and its map at every minute. They also check at every tick that each bird is inside the scene's border and clear of the panels. They read the SVG's text, and don't use a browser.
