# Notes

## Rules that must always hold
With `--skip`, the log in rules 1 to 9 is its kept rows.

1. A rack's degree-minutes are exactly what I'd get by adding up its readings one at a time.
2. A stuck sensor or a suspect inlet is reported, never comes with exit code 0, and is never the
   reason that I'm told to use warmer air. That includes a sensor that stays within a tenth of a
   degree for the whole of a long enough log.
3. At a suggested supply temperature, no rack's predicted inlet is above its limit, at any moment of
   the log. Nor is the supply any colder than that, the margin and my dial need.
4. Sealing is never credited with more than it could do. It can't make an inlet colder than the
   supply air, and it earns nothing for a rack whose leak wasn't measured, or whose
   `exhaust - inlet` varies less than the supply does.
5. The racks that hold the supply temperature down the most are the first that I'm told to seal.
6. I never get advice from a part of a log. Every row counts, and a log that's damaged or
   misaligned, or that leaves out a listed rack, is refused.
7. Each rack is judged by its own sensors and its own limit.
8. I get the same report whether my logger marks an outage with zeros or with empty cells.
9. `Worst at` is a moment when the rack really needs its `Max supply`.
10. Every period that I list is set aside, and no row outside them is, or else the run is refused.
    Whatever those periods' rows hold, and whether or not they're there, I get the same report.
11. Every setting in the plan is one that my dial has, and the plan never goes on sealing racks once
    my dial can gain nothing more from it.

## Other rules
- Readings are rounded to hundredths of a degree, with halves going away from zero.
- A limit or a margin is refused if it would need rounding to hundredths, so `26.995` is refused
  and `27.000` is accepted. A dial's numbers can't have a third decimal place, even a zero.
- Degree-minutes are exact if the interval is a whole number of minutes.
- A time with no offset is taken as UTC, in a period too. So a log in local time is refused where
  the clocks change.
- A log needs two kept rows, and can have 2^34. Blank lines are skipped.
- A log's last line needs a line ending, since without one it may have been cut short. The racks
  file and the periods file need none.
- A row's time is whatever comes before its first comma, or the whole line if it has none.
- Each line of the `--skip` file needs as many cells as its header, since a stray comma could move
  the times. Only `from` and `to` have to be named just once. A lone CR inside a quoted cell
  counts as a line break, and the header's cells can't have one either.
- Repeats from empty cells and zeros count toward a frozen stretch, so a silent sensor is stuck too.
- A stuck sensor gets one line: for its first frozen stretch if it has one, and otherwise for its
  flickering. Either way, it's distrusted for the whole log.
- A leak is measured only from 30 rows or more, and only if `exhaust - inlet` explains a quarter of
  the variance of `inlet - supply`. A share under 2% is no leak, and one over 90% is taken as 90%.
- Overheating that's left once the leak is removed is blamed on the supply only as far as the supply
  plus 2 degrees would cause it.
- Racks that need the same supply are ranked by their overheating, and then in the order listed.
