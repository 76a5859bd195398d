# Taking Turns in the Huddle

Animates a penguin huddle creeping downwind as its coldest members walk around to the sheltered side, and measures how evenly the cold is shared.

    stet build
    tmp/main weather/winter-night.csv --birds 37 --out huddle.svg --table ticks.csv

Open huddle.svg in a browser. It plays in a loop, with no script. The birds are tinted by warmth, and one is ringed and leaves a trail, beside a chart of everyone's time outside. A viewer that doesn't animate shows the end of the run. A summary goes to standard error:

    37 birds, 2,880 ticks, 314 walks
    Time outside: from 41% to 91% of the run
    Evenness of time outside: 91%
    Evenness of heat lost: 95% (68% if nobody moved)

Evenness is one minus the Gini coefficient, so 100% means equal shares. Time outside is time on the edge or walking.

| Option | |
|-|-|
| `-n`, `--birds N` | How many birds there are. For an eight-hour record, 20 to 60 show the turns best. |
| `-o`, `--out FILE` | Where to save the SVG. Without it, the SVG is printed. |
| `--table FILE` | Saves each bird's inside, edge and walking ticks, walks and heat lost, as CSV. |
| `--follow BIRD` | The bird to follow, from 1 to N. By default it's the first one that walks. |
| `--speed TICKS` | Ticks played in each second. At the default of 12, an hour takes 30 seconds. |

It exits with 2 for a wrong option or bad weather data, and with 3 if an output can't be written.

## The weather
It's a CSV file, or `-` for standard input, with a row for each spell of weather. Other columns are ignored.

    minutes,wind_from,wind_speed,temperature
    60,270,8,-24
    30,315,20.5,-33

That's whole minutes, the degrees clockwise from north that the wind comes from, meters a second, and °C.

## The model
A tick is ten seconds, and a walking bird crosses one cell in each. Every standing bird shelters the cells behind it. A bird's heat loss grows with the cold, its open sides and the wind that reaches it, and how cold it feels follows that loss with a lag. When nobody is walking, the coldest free bird goes around the edge to the warmest place downwind. The model is an illustration, so don't quote its kilojoules as measurements.

## What's proved and what's tested
Proved, for any number of birds and any weather, of every run that finishes:
- The number of birds never changes, and no two share a cell.
- The standing birds are always connected, so a bird leaves only if the others remain so.
- In a tick, only the walker moves, and only to an empty cell beside it.
- Each bird's inside, edge and walking ticks add up to the full run. That a tick is counted under the right one of the three is only tested.
- A bird's new place loses less heat, by the model's estimate as it sets off, than the place it leaves.
- Given how cold each bird is, none that has found a better place is colder than the one that's chosen. That a bird finds its best place, and that the run passes in the right figures, are only tested.

Checked at run time: each bird's starting cell is empty and touches the birds placed before it.

Only tested: reading the weather, the estimates of shelter and heat, the measures of evenness, that the huddle creeps downwind and has no holes, the table, and the picture. The tests play the SVG's birds and bars back, and compare them with the run at every tick.
