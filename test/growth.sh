#!/bin/sh
# Checks that each batch in tests/growth.tests does at most five times the work on four times the
# input. That leaves room for a sort, but not for work that grows with the square. The work is
# counted and not timed, so a busy machine doesn't change the result.
set -eu

batches=$(sed -n 's/^pub fn \([a-z_]*\)(.*/\1/p' tests/growth.tests)
test -n "$batches"

status=0
for batch in $batches; do
  report=$(stet eval tests/growth.tests --cost "$batch(each(4_000, 16_000)) > 0")
  echo "$report" | awk -v batch="$batch" '
    /=> true \(all 2 cases\)/ { finished = 1 }
    /units of work/ { work[++sizes] = $4 }
    END {
      if (!finished || sizes != 2) exit 1
      growth = work[2] / work[1]
      printf "%s: %.1f times the work\n", batch, growth
      exit (growth > 5)
    }' || { echo "FAILED: $report"; status=1; }
done

exit $status
