#!/bin/sh
# Runs the built program on a year of a large roster, and on the largest values that it accepts.
set -eu

expect_line() {
  grep -qxF -- "$1" out || { echo "expected '$1', but the output ends: $(tail -n 3 out)"; exit 1; }
}

# 200 instructors teach five lessons on 336 days. Each day pays 104.00 for 06:50-08:50 and
# 15:50-18:10, and a premium of 12.50.
awk 'BEGIN {
  print "{\"agreement\": {\"changing\": {\"before_minutes\": 10, \"after_minutes\": 10},"
  print "\"paid_gap_minutes\": 30, \"minimum_call_minutes\": 120, \"required_notice_minutes\": 1440,"
  print "\"split_day\": {\"break_over_minutes\": 180, \"premium\": 12.50},"
  print "\"water\": {\"max_stretch_minutes\": 120, \"rest_minutes\": 15, \"max_daily_minutes\": 240}},"
  print "\"pools\": [\"Lido\", \"School\"],"
  print "\"travel\": [{\"from\": \"Lido\", \"to\": \"School\", \"minutes\": 20}], \"instructors\": ["
  for (who = 1; who <= 200; who++)
    printf "%s{\"name\": \"N%d\", \"hourly_rate\": 24}\n", (who > 1 ? "," : ""), who
  print "], \"lessons\": ["
  split("17:30 07:00 16:20 08:00 07:30", start, " ")
  split("School Lido School Lido Lido", pool, " ")
  for (n = 1; n <= 5; n++) for (month = 12; month >= 1; month--) for (day = 1; day <= 28; day++)
    for (who = 1; who <= 200; who++) {
      printf "%s{\"instructor\": \"N%d\", \"date\": \"2027-%02d-%02d\",", comma, who, month, day
      printf " \"start\": \"%s\", \"minutes\": 30, \"pool\": \"%s\"}\n", start[n], pool[n]
      comma = ","
    }
  print "]}"
}' > year.json

"$PROGRAM" pay year.json > out
expect_line "Total pay: 7828800.00"
"$PROGRAM" quote year.json --date 2027-06-30 --start 12:00 --minutes 30 --pool Lido > out
expect_line "N200: 48.00, for 120 more paid min"

"$PROGRAM" payroll year.json --from 2027-02-01 --to 2027-02-28 > out
expect_line "N200,7280,2912.00,350.00,3262.00"

# Each day now has 10 evening minutes before 07:00. Each of February's four weeks has 1,820 paid
# minutes, and its last 20 are overtime.
rates='"higher_rates": [{"name": "evening", "percent": 125, "from": "19:00", "until": "07:00"}],'
rates="$rates"' "overtime": {"after_minutes": 1800, "percent": 150, "week_starts": "Mon"},'
sed "s/\"water\":/$rates &/" year.json > rates.json
"$PROGRAM" payroll rates.json --from 2027-02-01 --to 2027-02-28 > out
expect_line "N200,6920,280,80,2956.00,350.00,3306.00"
"$PROGRAM" pay rates.json > out
expect_line "    Rates: ordinary 230, evening 10 at 125%, overtime 20 at 150%"

# This adds 72.00 of overtime to the week, and ends a long break that earned 12.50.
"$PROGRAM" quote rates.json --date 2027-02-01 --start 12:00 --minutes 30 --pool Lido > out
expect_line "N200: 59.50, for 120 more paid min"

# A flat 33.00 on Sundays beats the evening's 30.00, but not the overtime's 36.00. So in February it
# takes 240 minutes of each of four Sundays.
sunday='{"name": "Sunday", "hourly_rate": 33, "days": ["Sun"]},'
sed "s/\"higher_rates\": \[/&$sunday/" rates.json > flat.json
"$PROGRAM" payroll flat.json --from 2027-02-01 --to 2027-02-28 > out
expect_line "N200,6000,960,240,80,3096.00,350.00,3446.00"
"$PROGRAM" pay flat.json > out
expect_line "    Rates: Sunday 240 at 33.00 an hour, overtime 20 at 150%"

# This is paid 66.00 at the flat rate, moves 120 later minutes up to overtime for 6.00 more, and ends
# a long break that earned 12.50.
"$PROGRAM" quote flat.json --date 2027-02-07 --start 12:00 --minutes 30 --pool Lido > out
expect_line "N200: 59.50, for 120 more paid min"

# A reader that stops early ends the program quietly, and not with success.
{ "$PROGRAM" pay year.json 2> errors || echo $? > out; } | head -n 1 > /dev/null
expect_line 141
[ ! -s errors ] || { echo "expected no message, but got: $(cat errors)"; exit 1; }

cat > extreme.json <<'JSON'
{
  "agreement": {
    "changing": {"before_minutes": 1440, "after_minutes": 1440},
    "paid_gap_minutes": 1440, "minimum_call_minutes": 1440,
    "required_notice_minutes": 9223372036854775807,
    "split_day": {"break_over_minutes": 0, "premium": 10000000, "max_per_day": 9223372036854775807},
    "water": {"max_stretch_minutes": 0, "rest_minutes": 1440, "max_daily_minutes": 0}
  },
  "pools": ["Lido"],
  "instructors": [{"name": "Ana", "hourly_rate": 10000000}],
  "lessons": [
    {"instructor": "Ana", "date": "0000-01-01", "start": "00:00", "minutes": 1440, "pool": "Lido"},
    {"instructor": "Ana", "date": "9999-12-31", "start": "23:59", "minutes": 1440, "pool": "Lido"}
  ]
}
JSON

"$PROGRAM" pay extreme.json > out
expect_line "Total pay: 1440000000.00"
"$PROGRAM" quote extreme.json --date 2027-01-11 --start 12:00 --minutes 1440 --pool Lido > out
expect_line "Ana: 720000000.00, for 4320 more paid min"

# These blocks reach outside the calendar, where a minute has a day of the week but no date.
rates='"higher_rates": [{"name": "eve", "percent": 1000, "dates": ["0000-01-01", "9999-12-31"]}],'
rates="$rates"' "overtime": {"after_minutes": 0, "percent": 200, "week_starts": "Sat"},'
sed "s/\"water\":/$rates &/" extreme.json > rates.json
"$PROGRAM" payroll rates.json --from 0000-01-01 --to 9999-12-31 > out
expect_line "Ana,0,2880,5760,6720000000.00,0.00,6720000000.00"

# The largest flat rate is paid in full to someone whose own rate is nothing.
rates='"higher_rates": [{"name": "all", "hourly_rate": 10000000}],'
sed -e 's/"hourly_rate": 10000000/"hourly_rate": 0/' -e "s/\"water\":/$rates &/" extreme.json > flat.json
"$PROGRAM" payroll flat.json --from 0000-01-01 --to 9999-12-31 > out
expect_line "Ana,0,8640,1440000000.00,0.00,1440000000.00"
