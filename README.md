# hotrack
Finds the few racks that make you chill a whole data hall. From a log of supply, inlet and exhaust
temperatures, it totals each rack's overheating, tells recirculated exhaust from supply air that's
too warm, ranks the racks for sealing, and says how warm the supply could then be.

    stet build -o tmp/hotrack
    tmp/hotrack examples/racks.csv examples/hall.csv

```text
Log: 8 racks, every 600s from 2027-01-05T00:00:00Z to 2027-01-05T23:50:00Z
Supply air: 15.64 to 16.36 C
Overheating: 451.40 degree-minutes, at 2 racks

Work         Max supply   Rise
none              13.88  -2.48
1. seal A03       15.59  -0.77
2. seal B01       19.05  +2.69
3. seal B03       23.56  +7.20

Each step includes those above it, and keeps every predicted inlet 0.50 C under its limit.
The rise is from the warmest logged supply. Sealing is taken to stop 80% of a leak.
A03 limits the last step.

Rank  Rack  Limit  Degree-min  Cause    Leak  Max supply  If sealed              Worst at
   1  A03   27.00      450.20  exhaust   46%       13.88      23.56  2027-01-05T17:20:00Z
   2  B01   27.00        1.20  exhaust   41%       15.59      23.67  2027-01-05T20:00:00Z
   3  B03   27.00        0.00  -         33%       19.05      24.70  2027-01-05T21:30:00Z
   4  A02   27.00        0.00  -          8%       24.61      25.51  2027-01-05T13:10:00Z
   -  A04   27.00        0.00  -           ?       24.96          -  2027-01-05T17:30:00Z
   -  B04   27.00        0.00  -         <2%       25.16          -  2027-01-05T02:10:00Z
   -  A01   27.00        0.00  -         <2%       25.65          -  2027-01-05T01:00:00Z
   5  B02   32.00        0.00  -         20%       27.36      30.06  2027-01-05T17:40:00Z
```

Here the supply would have to be 2.48 degrees colder today. With three racks sealed, it could be
7.20 warmer. The example's data is simulated.

| Option | Default | Meaning |
|-|-|-|
| `--margin DEGREES` | 0.5 | How far under its limit to keep each predicted inlet |
| `--sealing PERCENT` | 80 | How much of the leaked heat sealing stops |
| `--stuck-after TIME` | 1h | A sensor that doesn't change for this long is stuck |
| `--skip FILE` | | Periods whose rows are [set aside](#setting-aside-a-glitch-or-an-outage) |
| `--dial LOWEST:HIGHEST:STEP` | | The [settings that your cooling unit has](#planning-for-your-dial) |

It exits with 0 after a report, or with 1 if that report has a stuck sensor, a suspect inlet or no
setting. Bad input gives 2 and no report. Output that can't be written gives 3, or 141 if a pipe's
reader has gone.

## Input
The files are CSV, in degrees Celsius from -50 to 150. Give `-` as the log to read standard input.

- **The racks** have the columns `rack` and `limit`. A quoted cell may have a line break, so two
  ditto marks (`"`) can swallow a rack. That's noticed only if the log has that rack's sensors.
- **The log** starts with `time`, and then has `supply` and each rack's `NAME.inlet` and
  `NAME.exhaust`, in any order, and nothing else. Times are RFC 3339 or Unix seconds, and have to be
  evenly spaced, apart from periods that are set aside. It has one supply sensor, so run each
  cooling zone on its own.
- **An empty cell repeats the reading above it, and so does a zero,** which is any reading that
  rounds to 0.00. Loggers write those during an outage, so a true 0.00 is lost. The report counts
  both together, and the first row can have neither.

## Reading the report
- **Degree-min** is the time above the limit, weighted by how far above. A `?` after it means that
  the inlet's sensor was stuck or suspect.
- **Leak** is the share of the inlet air that's the rack's exhaust. It comes from a regression of
  `inlet - supply` on `exhaust - inlet`, so it needs a load that varies: the standard deviation of
  `exhaust - inlet` has to be at least 0.5 degrees, and at least the supply's. A `?` means that the
  log can't tell, and then sealing gets no credit.
- **Cause** is whichever explains two thirds of the overheating: `exhaust`, `supply` or `both`. If
  they don't, it's `unclear`, as with a steady load, or heat from a neighbor.
- **Max supply** is the warmest supply that keeps the predicted inlet under its limit by the margin,
  at every moment of the log. The racks that need the coldest air come first, and those with a
  measured leak get a **Rank**.
- **Worst at** is the time of the row that sets **Max supply**: the one whose inlet is furthest
  above the supply, and the earliest of a tie. An inlet below the supply counts as level with it.

A prediction replays the log, and assumes that inlets follow the supply degree for degree. It knows
nothing of heavier loads or other fan speeds, so raise the supply in steps, and log again.

**Log with a steady supply.** A real leak gets `?` when the supply moves more than the load, as
after a large change of setting. A moving supply can still distort a leak that's measured.

The supply, an inlet or an exhaust is **stuck** if it's frozen, giving the same reading for as long
as `--stuck-after`, and in five rows at least. In a log with enough rows to show that, it's also
stuck if it only flickers: its highest and lowest readings in the whole log are 0.10 degrees apart
or less. So a healthy sensor that never moves by more than 0.10 is called stuck too.

A stuck exhaust sensor takes away that rack's credit for sealing. With a stuck inlet or supply
sensor, or a log too short to show one, no setting is suggested for the hall.

An inlet is **suspect** if its mean is more than 2.00 degrees below the supply's, or if it equals
the supply in every kept row, once empty cells and zeros are filled in. Either sensor may be the
wrong one, as when the return air is logged as the supply. It gets a `Suspect:` line, and has every
effect of a stuck inlet. No inlet is suspect if it or the supply is stuck, or if the log is too
short to tell.

Every other reading is believed, so these faults can lead to a setting that's too warm:

- A wrong sensor that's neither stuck nor suspect is believed, such as an inlet that reads 5 degrees
  low at a rack that's 10 above the supply, or a copy of the supply that differs in one row.
- A dead sensor that flickers by more than 0.10, or for only part of the log, isn't found stuck.
- Any wild reading but a zero is taken as true, and can look like a leak.
- A sensor that's silent or frozen for less than `--stuck-after`, or in fewer than five rows, can
  hide a hot spell.

## Planning for your dial
If your cooling unit can be set from 12 to 22 in half degrees, say so:

    tmp/hotrack examples/racks.csv examples/hall.csv --dial 12:22:0.5

```text
Work         Max supply   Rise
none              13.50  -2.86
1. seal A03       15.50  -0.86
2. seal B01       19.00  +2.64
3. seal B03       22.00  +5.64

The dial runs from 12.00 to 22.00 C, in steps of 0.50.
Each step includes those above it, and keeps every predicted inlet 0.50 C under its limit.
The rise is from the warmest logged supply. Sealing is taken to stop 80% of a leak.
The dial limits the last step.
```

- **The settings** are LOWEST, LOWEST plus STEP, and so on up to HIGHEST, which has to be one of
  them. Each number is from 0 to 150, with two decimal places at most, and STEP is more than 0.
- **The plan is rounded down to them,** and ends as soon as it reaches its last setting. Earlier
  steps all stay, even if two have the same setting. The rack table keeps its exact numbers and its
  ranks.
- **The closing line** names the dial if the last setting is HIGHEST, and otherwise the same rack as
  with no dial.
- **A step that needs colder air than LOWEST** has `-` for its setting, since none is safe until
  more racks are sealed. If no sealing would be enough, there's no plan, and the exit code is 1.

## Setting aside a glitch or an outage
One bad row can set the supply for the whole hall. This gives the example a glitch at one inlet:

    awk -F, -v OFS=, '/T09:10/ { $3 = 45 } 1' examples/hall.csv > tmp/glitch.csv
    tmp/hotrack examples/racks.csv tmp/glitch.csv

```text
Rank  Rack  Limit  Degree-min  Cause    Leak  Max supply  If sealed              Worst at
   -  A01   27.00      180.00  unclear     ?       -2.67          -  2027-01-05T09:10:00Z
   1  A03   27.00      450.20  exhaust   46%       13.88      23.56  2027-01-05T17:20:00Z
```

A01 now needs far colder air than any other rack, and **Worst at** says when. Look at the rows
around that time, as with `grep 2027-01-05T09: tmp/glitch.csv`, and find out what happened. If it
was a glitch, list it in a file such as examples/skip.csv:

```text
from,to,reason
2027-01-05T09:10:00Z,2027-01-05T09:10:00Z,a heat gun at A01
```

    tmp/hotrack examples/racks.csv tmp/glitch.csv --skip examples/skip.csv

The plan runs from 13.88 to 23.56 again, and the report says what it left out:

```text
Set aside: 1 period. This report covers only the other 143 rows.
```

If **Worst at** only moves to the row beside a period, the glitch may be longer than you listed. For
an outage, a `Stuck:` line gives the times, starting from the last reading that the sensor gave.

**Setting aside a real hot spell, or part of a frozen stretch, can lead to air that's too warm.**
The advice knows nothing of the rows that are set aside, and what's left of a stretch may be too
short to show that its sensor is stuck.

- **The periods** have the columns `from` and `to`, with times as in the log. Other columns are
  ignored. A period includes both ends. They can come in any order, overlap or cover no row.
- **They go in one file, one to a line.** A second `--skip` is refused. A cell may be in quotes, but
  a line break inside one is refused, since two ditto marks (`"`) would swallow a period.
- **A row whose time is in a period is set aside,** wherever it stands. Only its time is read, so it
  can be damaged, repeated or missing. It still needs a readable time and a line ending.
- **The report and the exit code come from the kept rows alone,** as if they followed one another.
  Each stands for one interval, and the printed times are their true ones. An empty cell repeats the
  last kept reading, so the first kept row can't have one. A frozen stretch carries on across a
  period.
- **The first two kept rows give the interval,** so no period can lie between them. Each later one
  is due a whole number of intervals after the one before, at the first such time that's in no
  period. Otherwise the log is refused.

## Speed
A log is read in one of two ways, which give the same report.

- **A file of 2 MB or more is swept,** and so is `- < file`. Each core reads its own parts and keeps
  only totals, so the memory hardly grows with the rows.
- **A pipe or a smaller file is read into memory,** at two bytes a reading. So is a file that the
  sweep finds damaged, to say what's wrong with it.

These times are for 1,000 racks at a reading a minute, on four cores with AVX-512, with the file in
the system's cache. Half of a sweep's time goes to copying the file out of that cache.

| Log | Time | Memory |
|-|-|-|
| A year (5.8 GB), swept | 0.5 s, or 0.8 s with only AVX2 | 9 MB |
| The same with 200 periods, or its first half, set aside | 0.5 s | 10 MB |
| A month, swept | 0.06 s | 7 MB |
| A year from a pipe | 5 s | 2.1 GB |

A sweep is fastest when each sensor always writes two digits and the same one or two decimal places.
It takes two or three times as long if trailing zeros are dropped or many cells are empty, five
times if a tenth of them are zeros, and 15 times if every reading has three places. A few short
outages make no difference. A period of months in the middle or at the end can add half to the time.

It guesses each rack's leak from a sample of the rows, and checks the guess at the end. A wrong one
never changes the report, but the file is read again. That also happens if a sensor is silent for
hours, or a rack's cause is a close call.

## What's proved
The proofs start from the log's readings, once they've been read from its text, and end at the
numbers that the report is printed from. Reading and printing are
[only tested](#whats-only-tested), except where a rule says otherwise. The rules hold for any
readings in the kept rows, whether the log is swept or read into memory. src/rules.stet states most
of them.

- **Racks.** Each listed rack is judged once, by its own limit and by the columns that have its
  name. A header is refused if one of those is missing, or if it has any other sensor.
- **Totals.** A rack's overheating equals the plain sum of how far each reading is above its limit.
  Turning that into degree-minutes rounds up, by less than a hundredth.
- **Stuck sensors.** A sensor is found stuck exactly when it's frozen or it only flickers. Frozen
  means the same reading for as long as `--stuck-after`, and in five rows at least. Flickering means
  staying within 0.10 for the whole log, if the log is long enough to show a frozen sensor. The
  stretch or the range that's found is a true one, and the printed report has a `Stuck:` line for
  each such sensor.
- **Suspect inlets.** If an inlet and the supply aren't stuck, and the log is long enough to tell,
  the inlet is found suspect exactly when its mean is more than 2.00 below the supply's, or it
  equals the supply in every row. Otherwise it never is. The printed report has a `Suspect:` line
  for each.
- **Stuck and suspect sensors earn nothing.** A rack gets a maximum supply exactly when its inlet
  and the supply aren't stuck, the log is long enough to tell, and the inlet isn't suspect. There's
  a plan only if every rack has one. With a stuck exhaust, or any leak that wasn't measured, sealing
  doesn't raise that maximum.
- **Maximum supplies.** At a rack's maximum, sealed or not, its predicted inlet is under its limit
  by the margin at every moment, and a hundredth of a degree more would break that. The maximum is
  never above the limit, and for an unsealed rack it's below every supply temperature at which the
  rack really overheated. No predicted inlet is colder than the supply.
- **Worst moments.** Each rack that has a maximum supply has a worst row. It's the first row that
  would break the margin if the supply were a hundredth of a degree over the unsealed maximum.
- **The plan.** The racks are in order of the supply that they need, and then of their overheating.
  Once a step's racks are sealed, its setting keeps every predicted inlet under its limit by the
  margin. No other choice of as many racks would allow a warmer setting, and the plan ends at the
  first step that more sealing can't improve. If every rack has a maximum supply, there's a plan,
  unless one of them would need colder air than the dial can give even when it's sealed.
- **The dial.** Every setting in the plan is one that the dial has, and only those count as warmer
  in the rule above. A step has no setting only if none of them is safe.
- **Leaks and causes.** The sums that a leak is estimated from are exact. Given that leak, the cause
  follows the rule of two thirds, or is `unclear` if the rack has no maximum supply. **The estimate
  itself is only tested,** and every setting after sealing relies on it.
- **A supply that moves more than the load.** If a rack's `exhaust - inlet` varies less than the
  supply does, its leak is unknown, and sealing doesn't raise its maximum supply.
- **Exit codes.** Once the options are accepted, 0 and 1 come only after the whole report is
  printed. Of the two, it's 0 exactly when no sensor was stuck or suspect, the log was long enough
  to tell, and the dial, if there is one, goes low enough for every rack once it's sealed.

Two rules for periods are proved on their own. That they're applied to each line of the log is only
tested.

- A time is set aside exactly when a listed period has it, in any order and with any overlap.
- Given the first two kept times, each later row is due at the first time that's a whole number of
  intervals after the row before, and in no period. The first two are refused exactly when the
  second isn't later than the first, or a period lies between them.

The proofs assume that Stet's way of sharing work among cores gives what a plain loop would.

**Checked on every run:** that the parts of a sweep cover the file from its first kept row on, each
once. It's proved that the sweep then gets to the end of each part.

## What's only tested
- Turning text into readings, which includes empty cells and zeros, and refusing a log that's
  damaged or unevenly spaced. The SIMD scanners are compared with the plain parser, and a sweep with
  a log in memory, on generated halls and damaged logs. So are logs that mark the same outages with
  zeros and with empty cells.
- That every kept row of the text is counted, whether the log is swept or read into memory.
- That rows which are set aside make no difference, and that each printed time is a kept row's true
  time. Generated logs with periods, whose rows are damaged, repeated, misplaced or missing, are
  compared with the same kept rows in an unbroken log, and with the slow model.
- That a sound log gets a report, and that an ordinary one is swept in one pass.
- The formula that estimates a leak from its sums, and its other thresholds. That includes
  measuring one where `exhaust - inlet` varies just as much as the supply.
- Two numbers that the proofs take from the code: the five rows that it takes to be frozen, and the
  2 degrees by which supply air may warm on its way to a rack.
- That the predictions are right: the advice is followed in simulated halls, but hasn't met a real
  one.
- That a stuck stretch which is reported is the whole of the first one, and that racks which tie
  stay in the order listed.
- Reading the options, the dial, the racks and the periods, and that bad input gives exit code 2.
  That includes that every period that's listed is read, or the run is refused.
- All that's printed but the names of stuck and suspect sensors. That includes each setting and
  rise, the racks to seal, what limits the last step, and why an inlet is suspect or there's no
  plan. Scripts check whole reports against a slow model in Python, on generated halls with and
  without dials, and the totals, causes, leaks, maximums and worst times of a swept month of 1,000
  racks.
