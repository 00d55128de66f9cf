#!/bin/sh
# A statement that couldn't be written mustn't look like one that was.
set -eu

[ -w /dev/full ] || { echo "there's no /dev/full" > "$SKIP_FILE"; exit 0; }

code=0
"$PROGRAM" pay - > /dev/full 2> errors <<'JSON' || code=$?
{
  "agreement": {
    "changing": {"before_minutes": 10, "after_minutes": 10},
    "paid_gap_minutes": 30, "minimum_call_minutes": 120, "required_notice_minutes": 1440,
    "split_day": {"break_over_minutes": 180, "premium": 12.50},
    "water": {"max_stretch_minutes": 120, "rest_minutes": 15, "max_daily_minutes": 240}
  },
  "pools": [], "instructors": [], "lessons": []
}
JSON

[ "$code" = 3 ] && grep -q "^swimpay: output was lost" errors ||
  { echo "expected exit code 3, but got $code: $(cat errors)"; exit 1; }
