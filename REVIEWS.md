# Reviews

## 2027-01-07, at 89f5534: no bug found

### What I tried
- **Options:** two dozen dials, sound and not, with ends at and beside the setting that the hall
  needs, and the edges of the other options. The 24 given cases match, and so does the slow model on
  900 seeds, where the gate runs 200.
- **Text:** byte order marks, CR LF, quotes, odd rack names, ragged rows, the same log twice, a
  report as a log, and times with offsets, fractions and extreme years.
- **Both readers:** 6,000 logs with odd cells, outages, periods and damaged bytes, each as a large
  file and through a pipe. The reports and exit codes always agreed, and nothing panicked.
- **Files:** links, FIFOs, slow pipes, standard input that's partly read, a full disk, and a log
  that's cut short, or replaced or truncated during a sweep.
- **Size:** a year of 1,000 racks, 100,000 racks, 31 million rows, and a million periods. Each
  report took under 3 s, and refusing a year whose last line is cut took 7 s and 2 GB.

### For the owner to decide
None of these breaks README.md or NOTES.md, but each could hurt, and each exits with 0. They're on
examples/hall.csv, where A03 overheats, and the supply has to be 13.88 until it's sealed. Change the
log with `awk -F, -v OFS=, 'SCRIPT'`.

1. **A dead inlet sensor that flickers leads to warmer air.** SPEC.md says that a stuck sensor never
   does, and README.md names this gap. With `NR>13{$7=20+NR%2/100}1`, A03's inlet stays within 0.01
   for the last 22 hours. There's no `Stuck:` line, A03 shows no overheating, and the plan starts at
   15.59. With `NR>1{$7=20+NR%2*0.12}1`, it goes on to 22.03 without sealing A03. Should flickering
   for as long as `--stuck-after` count as stuck?
2. **An inlet that reads far below the supply is believed.** With `NR>1{$7-=20}1`, it's 7 to 13
   degrees colder than the supply all day. A03 gets the warmest maximum there can be for its limit,
   26.50, and the plan goes to 23.67 without sealing it. Should such a sensor be reported?
3. **A period can hide a hot spell or a stuck sensor.** A slip in the year, as in
   `2027-01-05T09:10:00Z,2028-01-05T09:10:00Z`, starts the plan at 17.42. The report says that it
   covers 55 rows, but not that 89 were set aside. And if A03's inlet freezes at 20.00 from 10:00,
   setting aside 10:30 onward removes the `Stuck:` line and gives 16.98. Should the report count the
   rows that were set aside?
4. **One wild row can invent a leak.** With `/T09:10/{$9=30;$10=85}1`, A04 goes from no measured
   leak to 19% and rank 1, and sealing it is credited with 10 degrees.
5. **A short silence or freeze hides what happened in it, and in a sparse log it can outlast
   `--stuck-after`,** since a stretch takes five readings. Keep only the rows on the hour, and
   freeze A03's inlet at 27.88 from 13:00 to 16:00. It isn't reported, despite `--stuck-after 1h`,
   and the setting rises from 14.10 to 14.26.
6. **A file that's cut short isn't always noticed.** The first 50 lines of the log start the plan at
   17.59, and only the times in the `Log:` line show it. The racks file needs no last line ending,
   so `B04,27` cut to `B04,2` is a limit of 2.00.
7. **A second `--skip` silently replaces the first,** so the first file's periods aren't set aside.
   Should it be refused?
8. **With a dial, exit code 0 doesn't mean that a safe setting exists today.** `--dial 16:22:0.5`
   gives `-` until two racks are sealed. The report says so, but a script wouldn't see it. This goes
   with the open question in NOTES.md.

## 2027-01-07, at 0a960cf: one bug

### The bug: a supply that's too warm and cycles is blamed on a leak that isn't there
This simulated rack has no leak and a steady load. The supply switches between 23 and 27 every 15
minutes, as with a compressor that goes on and off. The inlet settles 1.5 degrees above the supply,
and the exhaust 12 above the inlet, each within a few minutes. The exhaust never affects the inlet.

    printf 'rack,limit\nA,27\n' > tmp/one.csv
    awk -v OFS=, -v cold=23 -v lift=1.5 'BEGIN {
      print "time,supply,A.inlet,A.exhaust"; inlet = 26; exhaust = 38
      for (t = 0; t < 1440; t++) {
        supply = int(t / 15) % 2 ? cold : cold + 4
        inlet += (supply + lift - inlet) / 3; exhaust += (inlet + 12 - exhaust) / 5
        print 1799107200 + 60 * t, supply, inlet, exhaust
      } }' | tmp/main tmp/one.csv -

**The right answer** is the cause `supply`, a leak of `?` or `<2%`, and no sealing step. SPEC.md's
first sentence is about telling these two causes apart. README.md says that measuring a leak needs a
load that varies, and rule 4 in NOTES.md that sealing is never credited with more than it could do.
If the same rack settles at once, the program does say `supply` and `?`.

**The program** plans `1. seal A` for 25.66, gives no warning, and exits with 0:

    Rank  Rack  Limit  Degree-min  Cause    Leak  Max supply  If sealed              Worst at
       1  A     27.00      775.95  exhaust   38%       22.34      25.66  2027-01-05T00:15:00Z

Sealing would change nothing, so at 25.66 the inlet settles at 27.16, over its limit. With `cold=14`
and `lift=10`, a rack that's hot for some other reason, the plan says 20.09, and the inlet would
settle at 30.09.

The log does meet the thresholds in NOTES.md for a measured leak, but no page warns of this case. I
also saw it with noise, with a row every ten minutes, with a smooth swing of 2 or 3 degrees each
way, and with one hour of failed cooling in a day (`both`, 35%). I didn't with a swing of 1 degree
each way, and only once in 18 tries with a load that varies.

### What else I tried
- **Known answers:** leaks of 3% to 85% were each measured to the percent, and 1% as `<2%`.
- **Logs that are large in readings:** 481 generated logs of up to 400 racks, nearly all over 2 MB,
  with leaks that change or sit at a threshold, long silences, mixed cell formats, periods and
  dials. Each was read as a file and piped, with `STET_CORES` from 1 to 256, and in a build with
  `--no-avx512`. Every report and exit code matched the slow model.
- **A log that's still being written:** the report was that of the rows so far, or the log was
  refused for a cut line.
- **Streams:** non-blocking pipes, a socket, closed streams, and stopping and resuming the program.
- **The racks and the periods:** decimal commas, repeated columns, stray quotes, CR endings and
  other encodings. `Worst at` also works as a period when times have up to nine decimal places.
- **Slow cases:** 1,000 racks whose readings lie on an exact line, a pipe that's fed line by line,
  a gigabyte of NUL bytes, and a large log given as the racks. Each took under 3 s.

### For the owner to decide
These go on from the list above, on the same example, and each exits with 0.

9. **A neighbor's heat is called a leak if the two loads move together.** README.md says that it's
   `unclear`, though such a log may not be able to tell. With `NR>1{$4+=$7-$3;$3=$7}1`, A01 breathes
   A03's air and keeps its own load. It gets `exhaust`, 41% and rank 1, ahead of A03. Should
   README.md warn of that?
10. **An inlet column that's a copy of the supply is believed.** With `NR>1{$7=$2}1`, as from a
    wrongly mapped channel, A03 shows no overheating, and the plan goes to 23.67 without sealing it.
    Should such a sensor be reported?
11. **A period can miss its rows without a word.** If the log's times end in `+01:00` and a
    period's have no offset, a good row an hour later is set aside and the glitch stays. `20270105`
    is read as Unix seconds, in 1970. And two lines with a ditto mark, `"`, as their reason count as
    one period. Should the report say how many rows each period covered?
12. **NOTES.md says that a limit or a margin with more than two decimal places is refused,** but
    `27.000` and `--margin 0.500` are accepted, at their exact values. That does no harm.
