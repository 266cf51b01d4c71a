# Notes

## Open questions
- Should a line break inside a cell be refused in the racks file, as it is in the periods? Ditto
  marks in an extra column swallow a rack in the same way. A log that has that rack's sensors is
  then refused, but one that leaves the rack out too isn't, despite rule 6. For now such cells are
  accepted, since the ticket names only the periods, and a racks file may have real notes of several
  lines.

## Rules that must always hold
With `--skip`, the log in rules 1 to 10, 17 and 18 is its kept rows.

1. A rack's degree-minutes are exactly what I'd get by adding up its readings one at a time.
2. A stuck sensor is reported, and is never the reason that I'm told to use warmer air.
3. At a suggested supply temperature, no rack's predicted inlet is above its limit, at any moment of
   the log. Nor is the supply any colder than that, the margin and my dial need.
4. Sealing is never credited with more than it could do: it can't make an inlet colder than the
   supply air, and it does nothing for a rack whose leak wasn't measured.
5. The racks that hold the supply temperature down the most are the first that I'm told to seal.
6. A log that's damaged or misaligned, or that leaves out a rack, is refused. I never get advice
   from a part of it.
7. Each rack is judged by its own sensors and its own limit.
8. If a report comes with exit code 0, no sensor was stuck or suspect.
9. A sensor that stays within a tenth of a degree for the whole of a long enough log is reported,
   and is never the reason that I'm told to use warmer air.
10. I get the same report whether my logger marks an outage with zeros or with empty cells.
11. Whatever the rows that I set aside hold, and whether or not they're there, I get the same report.
12. A row outside my periods is never left out: it counts, or the log is refused.
13. `Worst at` is a moment when the rack really needs its `Max supply`.
14. Every setting in the plan is one that my dial has.
15. The plan never goes on sealing racks once my dial can gain nothing more from it.
16. Without `--dial`, the plan isn't rounded, and the report doesn't mention a dial.
17. Sealing earns nothing for a rack whose `exhaust - inlet` varies less than the supply does.
18. A suspect inlet is reported, and is never the reason that I'm told to use warmer air.
19. Every period that I list is set aside, or the run is refused.

## Other rules
- Readings are rounded to hundredths of a degree, with halves going away from zero. A limit or a
  margin with more decimal places is refused.
- Each kept row stands for one whole interval, including the last.
- Degree-minutes are printed rounded up to a hundredth. They're exact if the interval is a whole
  number of minutes.
- A time with no offset is taken as UTC, so a log in local time is refused where the clocks change.
- A log needs two kept rows, and can have 2^34. Blank lines are skipped.
- A log's last line needs a line ending, since without one it may have been cut short. That goes
  for a row that's set aside too.
- A row's time is whatever comes before its first comma, or the whole line if it has none.
- Any period between the first two kept rows gets the log refused, even one that covers no row.
- Each line of the `--skip` file needs as many cells as its header, since a stray comma could move
  the times. Only `from` and `to` have to be named just once. A lone CR inside a quoted cell
  counts as a line break, and the header's cells can't have one either.
- A frozen stretch takes at least five equal readings, however sparse the log is. Repeats from empty
  cells and zeros count, so a silent sensor is stuck too. A log is long enough to judge its sensors
  if it has as many rows as such a stretch.
- A stuck sensor gets one line: for its first frozen stretch if it has one, and otherwise for its
  flickering. Either way, it's distrusted for the whole log.
- A leak is measured only from 30 rows or more, where `exhaust - inlet` has a standard deviation of
  at least 0.5 degrees and at least the supply's, and explains a quarter of the variance of
  `inlet - supply`. A share under 2% is no leak, and one over 90% is taken as 90%.
- Overheating that's left once the leak is removed is blamed on the supply only as far as the supply
  plus 2 degrees would cause it. With a stuck inlet or supply sensor, a log too short to show one,
  or a suspect inlet, the cause is unclear.
- Racks that need the same supply are ranked by their overheating, and then in the order listed.
- The plan stops at the first step that reaches the warmest setting that sealing, and the
  dial if there is one, can allow.
- A setting is rounded down to the dial, even if the one above it is nearer.
