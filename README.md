# hotrack
hotrack finds the few racks that make you chill a whole data hall. It reads a log of supply, inlet
and exhaust temperatures, totals each rack's overheating, and tells recirculated exhaust from supply
air that's too warm. Then it ranks the racks for sealing, and says how warm the supply could be.

## An example
Build it, and run it on a simulated hall of eight racks:

    stet build -o tmp/hotrack
    tmp/hotrack examples/racks.csv examples/hall.csv

```text
Log: 8 racks, every 600s from 2027-01-05T00:00:00Z to 2027-01-05T23:50:00Z
Supply air: 15.64 to 16.36 C
Overheating: 451.40 degree-minutes, at 2 racks

Work         Max supply   Rise
none              13.88  -2.48
1. seal A03       15.59  -0.77
2. seal B01       19.05  +2.69
3. seal B03       23.56  +7.20

Each step includes those above it, and keeps every predicted inlet 0.50 C under its limit.
The rise is from the warmest logged supply. Sealing is taken to stop 80% of a leak.
A03 limits the last step.

Rank  Rack  Limit  Degree-min  Cause    Leak  Max supply  If sealed              Worst at
   1  A03   27.00      450.20  exhaust   46%       13.88      23.56  2027-01-05T17:20:00Z
   2  B01   27.00        1.20  exhaust   41%       15.59      23.67  2027-01-05T20:00:00Z
   3  B03   27.00        0.00  -         33%       19.05      24.70  2027-01-05T21:30:00Z
   4  A02   27.00        0.00  -          8%       24.61      25.51  2027-01-05T13:10:00Z
   -  A04   27.00        0.00  -           ?       24.96          -  2027-01-05T17:30:00Z
   -  B04   27.00        0.00  -         <2%       25.16          -  2027-01-05T02:10:00Z
   -  A01   27.00        0.00  -         <2%       25.65          -  2027-01-05T01:00:00Z
   5  B02   32.00        0.00  -         20%       27.36      30.06  2027-01-05T17:40:00Z
```

Here the supply would have to be 2.48 degrees colder today. With three racks sealed, it could be
7.20 warmer. Read [the warnings](#what-can-lead-to-air-thats-too-warm) before you act on a report.

## Running it on your hall
It takes two CSV files, in degrees Celsius from -50 to 150. Give `-` as the log to read standard
input.

- **The racks file** has the columns `rack` and `limit`.
- **The log** starts with `time`, and then has `supply` and each rack's `NAME.inlet` and
  `NAME.exhaust`, in any order, and nothing else. Times are RFC 3339 or Unix seconds, and have to be
  evenly spaced. There's one supply sensor, so run each cooling zone on its own.
- **An empty cell repeats the reading above it, and so does a zero,** which is any reading that
  rounds to 0.00. Loggers write those during an outage, so a true 0.00 is lost. The report counts
  both together, and the first row can have neither.

| Option | Default | Meaning |
|-|-|-|
| `--margin DEGREES` | 0.5 | How far under its limit to keep each predicted inlet |
| `--sealing PERCENT` | 80 | How much of the leaked heat sealing stops |
| `--stuck-after TIME` | 1h | How long a sensor has to be frozen to be [stuck](#stuck-and-suspect-sensors) |
| `--dial LOWEST:HIGHEST:STEP` | | The [settings that your cooling unit has](#planning-for-your-dial) |
| `--skip FILE` | | Periods whose rows are [set aside](#setting-aside-a-glitch-or-an-outage) |

It exits with 0 after a report, or with 1 if that report has a stuck sensor, a suspect inlet or no
plan. Bad input gives 2 and no report. Output that can't be written gives 3, or 141 if a pipe's
reader has gone.

## Reading the report
The first table is the plan. It seals one more rack at each step, and ends once more sealing
wouldn't allow warmer air. The second table lists the racks, starting with those that need the
coldest air. Those with a measured leak get a **Rank**.

- **Degree-min** is the time above the limit, weighted by how far above, with one interval for each
  row. A `?` after it means that the inlet is stuck or suspect.
- **Cause** is whichever explains two thirds of the overheating: `exhaust`, `supply` or `both`. If
  they don't, it's `unclear`, as when a hot rack's load is steady.
- **Leak** is the share of the inlet air that's the rack's exhaust. It comes from a regression of
  `inlet - supply` on `exhaust - inlet`, so it needs a load that varies: the standard deviation of
  `exhaust - inlet` has to be at least 0.5 degrees, and at least the supply's. A `?` means that the
  log can't tell, and then sealing gets no credit.
- **Max supply** is the warmest supply that keeps the predicted inlet under its limit by the margin,
  at every moment of the log. **If sealed** is the same once the rack is sealed.
- **Worst at** is the time of the row that sets **Max supply**: the one whose inlet is furthest
  above the supply, and the earliest of a tie. An inlet below the supply counts as level with it.

### Stuck and suspect sensors
A sensor is **stuck** if it's frozen, giving the same reading for as long as `--stuck-after`, and in
five rows at least. In a log with enough rows to show that, it's also stuck if it only flickers,
staying within 0.10 degrees for the whole log. That goes for a healthy sensor too.

An inlet is **suspect** if its mean is more than 2.00 degrees below the supply's, or if it equals
the supply in every row, once empty cells and zeros are filled in. Either sensor may be the wrong
one, as when the return air is logged as the supply. No inlet is suspect if it or the supply is
stuck, or if the log is too short to tell.

Each gets a `Stuck:` or a `Suspect:` line. A stuck exhaust takes away its rack's credit for sealing.
A rack gets no maximum supply, and any overheating is `unclear`, if its inlet is stuck or suspect,
the supply is stuck, or the log is too short to tell. Then there's no plan for the hall.

## What can lead to air that's too warm
- **The prediction knows only the log.** It replays it, and assumes that inlets follow the supply
  degree for degree. It knows nothing of heavier loads or other fan speeds, so raise the supply in
  steps, and log again.
- **A leak can be misjudged,** and every setting after sealing relies on it.
  - A neighbor's heat is called a leak if the two racks' loads move together.
  - A moving supply can distort a leak, so log with a steady one. If it moves more than the load, as
    after a large change of setting, even a real leak gets `?`.
  - Any wild reading but a zero is taken as true, and can look like a leak.
- **A sensor that's neither stuck nor suspect is believed.**
  - It may be wrong, like an inlet that reads 5 degrees low at a rack that's 10 above the supply, or
    a copy of the supply that differs in one row.
  - It may be dead, and flicker by more than 0.10, or for only part of the log.
  - It may hide a hot spell by being silent or frozen for less than `--stuck-after`, or in fewer
    than five rows.
- **The advice knows nothing of rows that are set aside.** A period may hold a real hot spell, or so
  much of a frozen stretch that the rest is too short to show that its sensor is stuck.
- **A log that's cut at the end of a line looks whole.** Check the times in the `Log:` line.
- **Ditto marks (`"`) in the racks file can swallow a rack,** since a quoted cell there may have a
  line break. That's noticed only if the log has that rack's sensors.

## Planning for your dial
If your cooling unit can be set from 12 to 22 in half degrees, say so:

    tmp/hotrack examples/racks.csv examples/hall.csv --dial 12:22:0.5

The plan's settings become 13.50, 15.50, 19.00 and 22.00. The rack table keeps its exact numbers.

- The dial's settings are LOWEST, LOWEST plus STEP, and so on up to HIGHEST, which has to be one of
  them. Each number is from 0 to 150, and STEP is more than 0.
- The plan is rounded down to them, and ends as soon as it reaches its last setting. Earlier steps
  all stay, even if two have the same setting. The closing line names the dial if the last setting
  is HIGHEST, and otherwise the same rack as with no dial.
- A step that needs colder air than LOWEST has `-` for its setting, since none is safe until more
  racks are sealed. The exit code can still be 0. If no sealing would be enough, there's no plan.

## Setting aside a glitch or an outage
One bad row can set the supply for the whole hall. This gives the example a glitch at one inlet:

    awk -F, -v OFS=, '/T09:10/ { $3 = 45 } 1' examples/hall.csv > tmp/glitch.csv
    tmp/hotrack examples/racks.csv tmp/glitch.csv

A01 now needs a supply of -2.67, and its **Worst at** is 09:10. Look at the rows around that time,
and find out what happened. If it was a glitch, list it in a file such as examples/skip.csv:

```text
from,to,reason
2027-01-05T09:10:00Z,2027-01-05T09:10:00Z,a heat gun at A01
```

    tmp/hotrack examples/racks.csv tmp/glitch.csv --skip examples/skip.csv

The plan runs from 13.88 to 23.56 again, and the report says that it covers only the other 143 rows.
If **Worst at** only moves to the row beside a period, the glitch may be longer than you listed. For
an outage, a `Stuck:` line gives the times, starting from the last reading that the sensor gave.

- The periods have the columns `from` and `to`, with times as in the log, and other columns are
  ignored. A period includes both ends. They can come in any order, overlap or cover no row.
- They go in one file, one to a line. A second `--skip` is refused, and so is a line break inside a
  quoted cell.
- A row whose time is in a period is set aside wherever it stands, so it can be damaged, repeated or
  missing. If it's there, it still needs a readable time and a line ending.
- The report and the exit code come from the kept rows alone, as if they followed one another. So an
  empty cell or a frozen stretch carries on across a period. The printed times are the true ones.
- The first two kept rows give the interval, so no period can lie between them. Each later one is
  due a whole number of intervals after the one before, at the first such time that's in no period.
  Otherwise the log is refused.

## Speed
A file of 2 MB or more is *swept*, and so is `- < file`: each core reads its own parts and keeps
only totals. A pipe or a smaller file is read into memory, and so is a file that a sweep finds
damaged. Both ways give the same report. These times are for 1,000 racks at a reading a minute, on
four cores with AVX-512, with the file in the system's cache.

| Log | Time | Memory |
|-|-|-|
| A year (5.8 GB), swept | 0.5 s, or 0.8 s with only AVX2 | 9 MB |
| The same with 200 periods, or its first half, set aside | 0.5 s | 10 MB |
| A month, swept | 0.06 s | 7 MB |
| A year from a pipe | 5 s | 2.1 GB |

A sweep is fastest when each sensor always writes two digits and the same one or two decimal places.
Dropped trailing zeros, or many empty cells or zeros, make it two to five times as slow, and three
places 15 times. A period of months in the middle or at the end can add half. A sweep reads the file
again if it guessed a leak wrongly from its sample of the rows, a sensor is silent for hours, or a
rack's cause is a close call.

## What's proved
The proofs start from the readings of the kept rows, and end at the numbers that the report is
printed from. They hold for any readings, whether the log is swept or read into memory.
src/rules.stet states most of these rules.

- **Racks.** Each listed rack is judged once, by its own limit and by the columns that have its
  name. A header is refused if one of those is missing, or if it has any other sensor.
- **Totals.** A rack's overheating equals the plain sum of how far each reading is above its limit.
  Turning that into degree-minutes rounds up, by less than a hundredth.
- **Sensors.** A sensor is found stuck or suspect exactly as
  [described above](#stuck-and-suspect-sensors), and the printed report has a line for it. The
  stretch or the range that's found is a true one. A rack's maximum supply is withheld in exactly
  the cases given there, and then so is the plan.
- **Maximum supplies.** At a rack's maximum, sealed or not, its predicted inlet is under its limit
  by the margin at every moment, and a hundredth of a degree more would break that. Each rack with
  a maximum has a worst row, which is the first that would break it unsealed. The maximum is never
  above the limit, and unsealed it's below every supply at which the rack really overheated.
- **Leaks and causes.** The sums that a leak is estimated from are exact. The leak is unknown if the
  exhaust is stuck, or if `exhaust - inlet` varies less than the supply. Sealing raises no maximum
  unless a leak was measured, and never makes a predicted inlet colder than the supply. Given the
  leak, the cause follows the rule of two thirds, or is `unclear` if the rack has no maximum.
- **The plan.** The racks are in order of the supply that they need, and then of their overheating.
  Once a step's racks are sealed, its setting keeps every predicted inlet under its limit by the
  margin. No other choice of as many racks would allow a warmer setting, and the plan ends at the
  first step that more sealing can't improve. If every rack has a maximum supply, there's a plan,
  unless one of them would need colder air than the dial can give even when it's sealed.
- **The dial.** Every setting in the plan is one that the dial has, and only those count as warmer
  in the rule above. A step has no setting only if none of them is safe.
- **Periods.** A time is set aside exactly when a listed period has it, and each later row is due as
  described above. The first two kept times are refused exactly when the second isn't later than
  the first, or a period lies between them. Applying this to each line of the log is only tested.
- **Exit codes.** Once the options are accepted, 0 and 1 come only after the whole report is
  printed. Of the two, it's 0 exactly when no sensor was stuck or suspect, the log was long enough
  to tell, and the dial, if there is one, goes low enough for every rack once it's sealed.

The proofs assume that Stet's way of sharing work among cores gives what a plain loop would. Every
run checks that the parts of a sweep cover the file from its first kept row on, each once, and it's
proved that the sweep then gets to the end of each part.

## What's only tested
- **Reading** the options, the dial, the racks, the periods and the log is only tested. That
  includes filling in empty cells and zeros, counting every kept row and no other, reading every
  listed period, giving a sound log a report, and refusing bad input with exit code 2.
- **Printing** is only tested, but for the names of stuck and suspect sensors. That includes each
  setting, rise and time, the racks to seal, what limits the last step, and why an inlet is suspect
  or there's no plan.
- **The formula that estimates a leak** from its sums is only tested, and so are its other
  thresholds.
- **The predictions** have been followed in simulated halls, but haven't met a real one.
- **Two numbers** are only tested, since the proofs take them from the code: the five rows that it
  takes to be frozen, and the 2 degrees by which supply air may warm on its way to a rack.
- **Three details** are only tested: a reported stretch is the whole of the first one, racks that
  tie stay in the order listed, and an ordinary log is swept in one pass.

The tests compare the SIMD scanners with a plain parser, and a sweep with a log in memory, on
generated halls with damage, outages and periods. The scripts in test/ check whole reports against a
slow model in Python, and the racks' numbers for a swept month of 1,000 racks. Run `stet prove` and
`stet test --scripts` to check it all.
