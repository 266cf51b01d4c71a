# Reviews

## 2027-01-07, at 89f5534: no bug found

### What I tried
- **Options:** two dozen dials, sound and not, with ends at and beside the setting that the hall
  needs, and the edges of the other options. The 24 given cases match, and so does the slow model on
  900 seeds, where the gate runs 200.
- **Text:** byte order marks, CR LF, quotes, odd rack names, ragged rows, the same log twice, a
  report as a log, and times with offsets, fractions and extreme years.
- **Both readers:** 6,000 logs with odd cells, outages, periods and damaged bytes, each as a large
  file and through a pipe. The reports and exit codes always agreed, and nothing panicked.
- **Files:** links, FIFOs, slow pipes, standard input that's partly read, a full disk, and a log
  that's cut short, or replaced or truncated during a sweep.
- **Size:** a year of 1,000 racks, 100,000 racks, 31 million rows, and a million periods. Each
  report took under 3 s, and refusing a year whose last line is cut took 7 s and 2 GB.

### For the owner to decide
None of these breaks README.md or NOTES.md, but each could hurt, and each exits with 0. They're on
examples/hall.csv, where A03 overheats, and the supply has to be 13.88 until it's sealed. Change the
log with `awk -F, -v OFS=, 'SCRIPT'`.

1. **A dead inlet sensor that flickers leads to warmer air.** SPEC.md says that a stuck sensor never
   does, and README.md names this gap. With `NR>13{$7=20+NR%2/100}1`, A03's inlet stays within 0.01
   for the last 22 hours. There's no `Stuck:` line, A03 shows no overheating, and the plan starts at
   15.59. With `NR>1{$7=20+NR%2*0.12}1`, it goes on to 22.03 without sealing A03. Should flickering
   for as long as `--stuck-after` count as stuck?
2. **An inlet that reads far below the supply is believed.** With `NR>1{$7-=20}1`, it's 7 to 13
   degrees colder than the supply all day. A03 gets the warmest maximum there can be for its limit,
   26.50, and the plan goes to 23.67 without sealing it. Should such a sensor be reported?
3. **A period can hide a hot spell or a stuck sensor.** A slip in the year, as in
   `2027-01-05T09:10:00Z,2028-01-05T09:10:00Z`, starts the plan at 17.42. The report says that it
   covers 55 rows, but not that 89 were set aside. And if A03's inlet freezes at 20.00 from 10:00,
   setting aside 10:30 onward removes the `Stuck:` line and gives 16.98. Should the report count the
   rows that were set aside?
4. **One wild row can invent a leak.** With `/T09:10/{$9=30;$10=85}1`, A04 goes from no measured
   leak to 19% and rank 1, and sealing it is credited with 10 degrees.
5. **A short silence or freeze hides what happened in it, and in a sparse log it can outlast
   `--stuck-after`,** since a stretch takes five readings. Keep only the rows on the hour, and
   freeze A03's inlet at 27.88 from 13:00 to 16:00. It isn't reported, despite `--stuck-after 1h`,
   and the setting rises from 14.10 to 14.26.
6. **A file that's cut short isn't always noticed.** The first 50 lines of the log start the plan at
   17.59, and only the times in the `Log:` line show it. The racks file needs no last line ending,
   so `B04,27` cut to `B04,2` is a limit of 2.00.
7. **A second `--skip` silently replaces the first,** so the first file's periods aren't set aside.
   Should it be refused?
8. **With a dial, exit code 0 doesn't mean that a safe setting exists today.** `--dial 16:22:0.5`
   gives `-` until two racks are sealed. The report says so, but a script wouldn't see it. This goes
   with the open question in NOTES.md.
