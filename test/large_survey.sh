#!/bin/sh
# Runs the built program on three years of ten detectors, which is some two million clicks.
set -eu

made=$(python3 "$(dirname "$0")/../example/make_survey.py" . 1095 10)
"$PROGRAM" --clicks clicks.csv --runs runs.csv --weather weather.csv --power power.csv \
  --out map.svg 2> summary
grep -q "^$made in " summary || { echo "expected $made, but got: $(cat summary)"; exit 1; }

# A viewer shows nothing of an SVG that isn't well-formed XML.
python3 -c 'import xml.dom.minidom; xml.dom.minidom.parse("map.svg")'
