#!/bin/sh
# Runs --monthly on two years with over 250,000 passes. Each costs the same to cover, in a wide
# range of weather. That is the worst case for the search, which can rule out next to no limits.
set -eu

python3 - <<'END'
import random
from datetime import datetime, timedelta

rng = random.Random(1)
seconds = 730 * 86400

def stamp(second):
    return (datetime(2026, 1, 1) + timedelta(seconds=second)).isoformat() + "Z"

def write(name, header, rows):
    with open(name, "w") as file:
        print(header, *rows, sep="\n", file=file)

write("clicks.csv", "detector,time",
      (f"a,{stamp(second)}" for second in range(0, seconds, 200)))
write("runs.csv", "detector,start,end", [f"a,{stamp(0)},{stamp(seconds)}"])
write("weather.csv", "time,wind,temperature",
      (f"{stamp(second)},{rng.uniform(0, 30):.2f},{rng.uniform(-20, 40):.1f}"
       for second in range(0, seconds, 600)))
write("power.csv", "wind,power", ["0,3000", "30,3000"])
END

# It takes two or three seconds, so this limit leaves room for a slow machine.
timeout 30 "$PROGRAM" --clicks clicks.csv --runs runs.csv --weather weather.csv --power power.csv \
  --monthly --out map.svg 2> summary || { cat summary; exit 1; }
grep -q '^315,360 passes: 315,360 matched in 17,520 h' summary || { cat summary; exit 1; }
grep -q '^That covers 90% of matched passes' summary || { cat summary; exit 1; }
[ "$(wc -l < summary)" -eq 15 ] || { cat summary; exit 1; }
python3 -c 'import xml.dom.minidom; xml.dom.minidom.parse("map.svg")'
