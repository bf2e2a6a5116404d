#!/bin/sh
# Runs the built program, $PROGRAM, on the example in README.md.
set -eu
example=$(dirname "$0")/../example

"$PROGRAM" --gap-limit 30m "$example/rating.csv" "$example/feed.csv" > from_file
diff "$example/flows.csv" from_file

cat "$example/feed.csv" | "$PROGRAM" --gap-limit 30m "$example/rating.csv" > from_pipe
diff "$example/flows.csv" from_pipe
