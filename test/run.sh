#!/bin/sh
# Runs the built program, $PROGRAM, on the example hall. It starts in an empty folder.
set -e
examples=$(dirname "$0")/../examples

"$PROGRAM" "$examples/racks.csv" "$examples/hall.csv" > from_file
diff "$examples/report.txt" from_file

cat "$examples/hall.csv" | "$PROGRAM" "$examples/racks.csv" - > from_pipe
diff "$examples/report.txt" from_pipe

# This is the glitch that README.md finds and sets aside.
awk -F, -v OFS=, '/T09:10/ { $3 = 45 } 1' "$examples/hall.csv" > glitch.csv
"$PROGRAM" "$examples/racks.csv" glitch.csv > spoiled
grep -q ' A01 .* -2.67  .*2027-01-05T09:10:00Z$' spoiled

"$PROGRAM" "$examples/racks.csv" glitch.csv --skip "$examples/skip.csv" > mended
grep -qx 'Set aside: 1 period. This report covers only the other 143 rows.' mended
grep -q '^none  *13.88 ' mended
grep -q '^3. seal B03  *23.56 ' mended

# This is the dial that README.md plans for.
"$PROGRAM" "$examples/racks.csv" "$examples/hall.csv" --dial 12:22:0.5 > dialed
grep -q '^none  *13.50 ' dialed
grep -q '^3. seal B03  *22.00 ' dialed
grep -qx 'The dial limits the last step.' dialed
