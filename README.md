# airpack
airpack is a command that fits restricted areas into the small memory of a delivery drone. You give it
the areas that the drone must avoid and the corridors that it's approved to fly, and it writes the
aircraft's file. To fit, it rounds and simplifies each outline, but only ever outward, and it keeps
the corridors open. If it can't do both, it writes nothing and names the areas that are in the way.
It can also say what the file restricts at a given place, and check a day's flights against it.

Every file is checked before it's written, and it's proved that one which passes loses no restriction,
closes no corridor that was open, and is within the aircraft's limits. That the areas grow only a
little is tested, but not proved. [How sure it is](#how-sure-it-is) has the details.

## Packing a file
Build the program with `stet build`, which writes it to tmp/main. It reads a source such as
[examples/district.json](examples/district.json), which has two areas and one corridor:

    {
      "areas": [
        {
          "name": "Military camp",
          "outline": [
            [0, 0], [400.5, 35.25], [800, 0], [860, 310.75], [800, 700],
            [400, 420], [0, 700], [-45.5, 350]
          ],
          "floor": 1400,
          "ceiling": 2100
        },
        {
          "name": "Market",
          "outline": [[1000.4, 100], [1180, 100], [1220, 160], [1180, 220.6], [1000.4, 220.6]],
          "floor": 1400,
          "ceiling": 1849.5,
          "hours": ["06:00-13:00", "17:00-21:00"]
        }
      ],
      "corridors": [
        {
          "name": "Clinic approach",
          "route": [[400, 520], [400, 1500], [2000, 4000]],
          "width": 60,
          "floor": 1700,
          "ceiling": 1900
        }
      ]
    }

This command packs that source into at most 180 bytes, and says how much each area grew:

    $ tmp/main pack examples/district.json --out tmp/air.bin --max-bytes 180
    Military camp: 8 to 6 corners, 30725 m² added
    Market: 5 to 4 corners, 2549 m² added
    packed 2 areas in 179 of 180 bytes, 33274 m² added

`--max-bytes` limits the whole file, and is 65,535 at most and by default. `--max-corners` limits each
area, and is 255 at most and by default. `pack` replaces an existing file, but never the source.
[FORMAT.md](FORMAT.md) describes the file. If the areas don't fit, `pack` says why:

    $ tmp/main pack examples/district.json --out tmp/air.bin --max-corners 3
    airpack: nothing was written: no way was found to pack these areas with every corridor kept open
      Military camp: no way was found to go below 4 corners that wouldn't close corridor "Clinic approach"

`query` takes a file, a position east and north, a height and a time. It lists the file's enlarged
areas that restrict that place then, in the source's order:

    $ tmp/main query tmp/air.bin 1100 150 1800 07:30
    Market: 1400 to 1850 m, 06:00-13:00 17:00-21:00

The exit code is 0 for success, even if a query finds no restrictions, 1 if the areas don't fit or a
flight is blocked, 2 for bad input, and 3 if the file or the output can't be written.

## The source
A source is a JSON object with two lists, `areas` and `corridors`, whose entries have these fields.

| Field | In | Meaning |
|-|-|-|
| `name` | both | 1 to 255 bytes, and different from the others in its list |
| `floor`, `ceiling` | both | the height range, including both ends |
| `hours` | both | up to 255 daily windows such as `"22:00-06:00"`, which ends as 06:00 begins. All day if it's left out |
| `outline` | areas | `[east, north]` corners, in either direction. It can't cross or touch itself |
| `route`, `width` | corridors | the corridor is all that's within half the width of the line through these points |

Every number is in metres, with at most three decimal places, within ±1,000,000,000. Use one flat map
grid such as UTM, one datum for heights, and one time zone, in the source and in queries.

## Areas and corridors
Each area is judged against each corridor by itself, whatever other areas do. If the two are never
active in the same minute, the area may grow over the corridor. Otherwise it depends on the source,
where heights count, and so does touching an edge, a floor or a ceiling:

| In the source, the area | In the file, it |
|-|-|
| 1. doesn't touch the corridor | doesn't either, even if another area shuts the corridor all day |
| 2. touches the corridor, but not its route, which is the centre line | never touches the route, and is at most 2 m nearer to it on the map, to the millimetre |
| 3. touches the corridor and its route | may grow anywhere over that corridor |

That goes for rounding as well as for simplifying. An area may grow over a corridor at heights that
it doesn't have in the file, but the source is refused if rounding its heights would make it touch a
corridor that it was clear of. A change to an outline that's ruled out is passed over for the next
cheapest. The summary has a line for each pair of kind 2 or 3, in the source's order of corridors and
then of areas, and the exit code is still 0:

    warning: area "Quarry" already reaches into corridor "South"
    warning: area "Market" is already on the route of corridor "South"

A corridor with a warning may not be fit to fly. An area that's on the route may grow across it, at
the heights that it has. One that reaches in beside the route may take all of the corridor's heights
there, with a height margin.

## Allowing for the altimeter
`pack --height-margin METRES` lowers each area's floor and raises its ceiling by that much, in the
file. It's from 0 to 1,000,000,000, with at most three decimal places, and 0 if it's left out.

    $ tmp/main pack examples/district.json --out tmp/tall.bin --height-margin 30 > /dev/null
    $ tmp/main query tmp/tall.bin 1100 150 1880 07:30
    Market: 1370 to 1880 m, 06:00-13:00 17:00-21:00

- The margin is applied first, and the heights are then rounded outward to whole metres, once. A floor
  may go below zero, and a height stops at ±1,000,000,000.
- The file doesn't record the margin. `query` and `check` go by the heights in it, and the summary's
  square metres are still those on the map.
- The margin can't close a corridor, and is never cut short. The three kinds above, and the warnings,
  go by the source's own heights. `pack` names the area and the corridor, writes nothing and exits
  with 1 if the two are ever active together, and the margin would make the area:
  - touch a corridor above or below it, or
  - restrict any of a corridor's heights that it wouldn't with no margin, when it's on the route.
- An outline may not grow over a corridor at the heights that the margin adds.

## Checking flights
`check FILE FLIGHTS` says which flights the packed file's enlarged areas block, and when each of those
could leave. It writes no file, and prints no answer if the file is damaged or any flight is bad.

    $ tmp/main check tmp/air.bin examples/flights.json
    Plasma: clear
    Blood 1: blocked
      Market at 12:30:27, on leg 2
      next clear departure: 13:00
    checked 2 flights: 1 blocked

FLIGHTS is JSON with one list, `flights`, as in [examples/flights.json](examples/flights.json).
Names and metres follow the source's rules.

| Field | Meaning |
|-|-|
| `name` | different from the others |
| `depart` | from `"00:00"` to `"23:59"` |
| `waypoints` | two or more of `[east, north, height, seconds]`. The seconds are whole, start at 0, and rise to 86,400 at most |
| `margin` | how far the drone may drift on the map, as a true distance. 0 if it's left out |

Leg 1 joins the first two waypoints, and so on. On a leg, position and height change steadily.

An area blocks a flight if, at one instant, the drone is over it or within the margin of it, is within
its heights, and the area is active. Every instant counts, from departure to arrival. So do an edge, a
corner, the floor, the ceiling and exactly the margin. A near miss, however near, is clear.

- Each area that blocks a flight gets a line for the first instant that it does, rounded down to the
  second. A waypoint belongs to the earlier leg. The lines go by the whole seconds since departure,
  and then in the file's order.
- The next clear departure is the first whole minute after `depart` at which no area would block the
  flight. It may be tomorrow. If there's none, the line is `no departure is clear`.

## Limits
- Each change is the cheapest on offer, but the whole file may not add the least. A circle gains 20 to
  40% more than it has to at 4 to 16 corners. Beside corridors, a few areas in a thousand gain twice
  what they have to or more, mostly as triangles, or where a corridor ends nearby or is in a bay.
- A tight fit may be refused though some outline would do, mostly when corridors hem an area in and
  it gets only a few corners.
- A refusal over bytes says that "the file won't go below" some size. When corridors are the trouble,
  that number is only as far as the search got, and a smaller file may exist.
- Only corridors and the map's edge limit growth. A triangle that's squeezed between two corridors
  can be thousands of times the area's size, which only the summary shows.
- Coordinates are metres on a flat grid, to the millimetre in the source and whole in the file.
  Degrees have to be projected first. `pack` exits with 2 if an area looks like degrees: its
  coordinates are all within ±180, and it's less than 1 m across both east to west and north to
  south. An area that spans a whole degree isn't noticed, and nor is a corridor or a flight in degrees.
- Rounding keeps open a gate of 3 m or more. It may shut a narrower one, and then fills the yard behind
  it, or refuses the source if a corridor is there. A corner or byte limit may fill any yard.
- The format holds 255 corners for each area, and 65,535 bytes.

## How sure it is
In short, it's proved that a packed file is safe, and that `query` and `check` find the right answers
in it. How little the areas grow is only tested, and so is all reading and printing of text.

**What's proved about `pack`.** On every run, it reads its own bytes back and checks them against the
source, and would panic if that failed. It's proved that it writes only `--out`, and only a file that
has passed this check for the whole source, with your limits and height margin. In such a file:
- Each area restricts all that it did in the source, and all that's within the height margin straight
  above or below, as far as ±1,000,000,000 m. It keeps its hours, and its floor and ceiling go less
  than a metre beyond the height margin.
- Each area keeps to the table in [Areas and corridors](#areas-and-corridors), so a corridor that no
  active area touches in some minute is still open then. An area that's on a route takes no more of
  the corridor's heights than it would with no height margin, if they're ever active together.
- Both limits are met, and each outline runs counterclockwise and never crosses or touches itself.

It's also proved that when a source doesn't fit, at least one of its areas is blamed.

**What's proved about `query` and `check`.** They only answer from a file of at most 65,535 bytes,
whose checksum matches, and whose outlines run counterclockwise and never cross or touch themselves.
- `query` finds just the areas that restrict the position, height and time that you gave.
- `check` writes no file, and judges every flight against every area. It finds just the areas that
  block a flight, each with the first second and leg in which it does.
- A flight that leaves at the suggested departure is clear, and no shorter delay would do. If none is
  suggested, no delay would.

The proofs cover every fraction of a millimetre and of a second, by the definitions in
[src/plane.stet](src/plane.stet) and [src/flights.stet](src/flights.stet). They begin once the JSON
and the options have been read, and end before an answer is put into words. They go by this program's
reader of the file, and not the aircraft's. They don't say that a run succeeds, or never panics.

**What's only tested.** These are tested on worked examples, and many also on random input against
plain models:
- JSON, options and times are read rightly, and bad ones are refused, as is an area in degrees.
- Answers, summaries, warnings and refusals have the right words, names, order and exit codes.
- The file has FORMAT.md's layout, a good one is accepted, and damage breaks its checksum.
- Rounding adds little ground, and keeps a gate of 3 m open.
- Each change is the cheapest on offer, and no more are made than the limits need.
- A source that should fit does, an area is free to grow where the table allows it, and a height
  margin is refused only when it has to be. With a height margin of 0, heights are only rounded.
- The source is never overwritten, and a crash leaves the old file or the new one.

## Speed
A source with a million corners takes 10 to 20 seconds, and up to 1.7 GB of memory, if its edges and
its corridors' legs are short. Long ones that crowd together take far longer: a star with 64,000
corners takes 30 seconds, which grows with their square, and 900 areas among 400 long, straight
corridors take 10. Where many areas reach into corridors, it can take two or three times as long.
An area that a corridor hinders takes about half a millisecond to become a triangle, and one that has
to be rounded again, for a gate, up to three times as long as it would.

`check` uses every core. On four, a thousand flights of 50 waypoints take about a tenth of a second
against a full file of scattered areas, and up to 2 seconds if all the areas overlap and every leg
crosses or skirts them. The slowest that was tried took 6: spiky stars that span the whole map.

## Working on it
`stet test` runs the tests, and `sh .ci/run` runs the proofs and every test in full.
[NOTES.md](NOTES.md) has the rules that must always hold. In src/, packer.stet leads `pack` through
rounding.stet, simplifier.stet and the last check in safety.stet. checker.stet leads `check`, and
proofs/ has the lemmas.
