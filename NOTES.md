# Notes

## Open questions
SPEC.md is a brief, so these were decided here. The owner may want other answers. **The first two
let a faulty sensor lead to air that's too warm, with exit code 0.**

- **Should a wild reading be thrown out?** None is. One that widens the gap between an inlet and the
  supply lowers the setting. But a logger that writes 0 for an inlet and its exhaust can invent a
  leak: three such rows in 1,440 gave a steady rack with no leak a share of 66%, and 6.5 degrees of
  credit for sealing. The alternatives are to take an exact 0 as an empty cell, or to distrust a
  sensor that jumps by more than some limit between rows.
- **What if a sensor is silent or frozen for less than an hour?** It's trusted, so a hot spell in
  that time is missed. A gap of 59 minutes hid all of a rack's overheating, and raised its maximum
  supply by 3.4 degrees. The report only counts the empty cells. It could instead name each sensor's
  longest gap, or allow less time for silence than for a repeated reading.
- **Should one stuck inlet sensor stop the advice for a whole hall?** It does, since nobody knows how
  hot that rack was.
- **How well does sealing work?** No log can say. The default is that it removes 80% of the heat
  that leaks.
- **Can a hall have several supply sensors?** A run has one. Run each cooling zone on its own.

## Rules that must always hold
1. A rack's degree-minutes are exactly what I'd get by adding up its readings one at a time.
2. A stuck sensor is reported, and is never the reason that I'm told to use warmer air.
3. At a suggested supply temperature, no rack's predicted inlet is above its limit, at any moment of
   the log. Nor is the supply any colder than that and the margin need.
4. Sealing is never credited with more than it could do: it can't make an inlet colder than the
   supply air, and it does nothing for a rack whose leak wasn't measured.
5. The racks that hold the supply temperature down the most are the first that I'm told to seal.
6. A log that's damaged or misaligned, or that leaves out a rack, is refused. I never get advice
   from a part of it.
7. Each rack is judged by its own sensors and its own limit.
8. If a report comes with exit code 0, no sensor was stuck.
9. A sensor that stays within a tenth of a degree for the whole of a long enough log is reported,
   and is never the reason that I'm told to use warmer air.

## Other rules
- Readings are rounded to hundredths of a degree, with halves going away from zero. A limit or a
  margin with more decimal places is refused.
- Each row stands for one whole interval, including the last.
- Degree-minutes are printed rounded up to a hundredth. They're exact if the interval is a whole
  number of minutes.
- A time with no offset is taken as UTC, so a log in local time is refused where the clocks change.
- A log needs two rows, and can have 2^34. Blank lines are skipped.
- A log's first row can't have an empty cell, and its last line needs a line ending, since without
  one it may have been cut short.
- A frozen stretch takes at least five equal readings, however sparse the log is. Repeats from empty
  cells count, so a silent sensor is stuck too. A log is long enough to judge its sensors if it has
  as many rows as such a stretch.
- A stuck sensor gets one line: for its first frozen stretch if it has one, and otherwise for its
  flickering. Either way, it's distrusted for the whole log.
- A leak is measured only from 30 rows or more, where `exhaust - inlet` has a standard deviation of
  at least 0.5 degrees and explains a quarter of the variance of `inlet - supply`. A share under 2%
  is no leak, and one over 90% is taken as 90%.
- Overheating that's left once the leak is removed is blamed on the supply only as far as the supply
  plus 2 degrees would cause it. With a stuck inlet or supply sensor, or a log too short to show
  one, the cause is unclear.
- Racks that need the same supply are ranked by their overheating, and then in the order listed.
- The plan stops at the first step that reaches the warmest setting that sealing can allow.
