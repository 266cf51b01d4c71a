#!/bin/sh
# Runs the built program, $PROGRAM, on the example hall. It starts in an empty folder.
set -e
examples=$(dirname "$0")/../examples

"$PROGRAM" "$examples/racks.csv" "$examples/hall.csv" > from_file
diff "$examples/report.txt" from_file

cat "$examples/hall.csv" | "$PROGRAM" "$examples/racks.csv" - > from_pipe
diff "$examples/report.txt" from_pipe
