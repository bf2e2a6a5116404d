#!/bin/sh
# Runs the built program, $PROGRAM, on the example in README.md.
set -eu
example=$(dirname "$0")/../example

"$PROGRAM" --gap-limit 30m "$example/rating.csv" "$example/feed.csv" > from_file
diff "$example/flows.csv" from_file

cat "$example/feed.csv" | "$PROGRAM" --gap-limit 30m "$example/rating.csv" > from_pipe
diff "$example/flows.csv" from_pipe

# Through a named pipe, each row comes before the next reading is sent, and the run ends with the
# pipe's writer.
mkfifo feed record
"$PROGRAM" --gap-limit 30m "$example/rating.csv" feed > record &
exec 3< record 4> feed
while read -r line; do
  echo "$line" >&4
  read -r row <&3
  echo "$row"
done < "$example/feed.csv" > from_named_pipe
exec 4>&-
wait $!
diff "$example/flows.csv" from_named_pipe

# If the pipe's writer stops partway through a line, that line is left out.
{ cat "$example/feed.csv"; printf '2027-01-05T14:30:00Z,2.'; } > feed &
code=0
"$PROGRAM" --gap-limit 30m "$example/rating.csv" feed > from_torn_pipe 2> errors || code=$?
wait $!
diff "$example/flows.csv" from_torn_pipe
test $code = 1
grep -q 'line 8: left out: it has no line ending' errors
