#!/bin/sh
# Runs the built program on the largest grid, the longest run and a huge turbine, all at once.
set -eu

cat > clicks.csv <<END
detector,time
a,0000-01-01T00:00:00Z
a,9999-12-31T23:59:58Z
END
cat > runs.csv <<END
detector,start,end
a,0000-01-01T00:00:00Z,9999-12-31T23:59:59Z
END
cat > weather.csv <<END
time,wind,temperature
0000-01-01T00:00:00Z,120,-90
5000-01-01T00:00:00Z,0,60
END
cat > power.csv <<END
wind,power
0,0
120,9000000000000000
END

"$PROGRAM" --clicks clicks.csv --runs runs.csv --weather weather.csv --power power.csv \
  --wind-step 0.1 --temperature-step 0.1 --interval 50000000h > map.svg 2> summary \
  || { cat summary; exit 1; }
grep -q 'below 120.1 m/s and temperature is at least -90 °C' summary || { cat summary; exit 1; }

# The first click is before January's noon, so both are in December.
"$PROGRAM" --clicks clicks.csv --runs runs.csv --weather weather.csv --power power.csv \
  --wind-step 0.1 --temperature-step 0.1 --interval 50000000h --monthly > map.svg 2> summary \
  || { cat summary; exit 1; }
grep -q '^December: .* 120.1 m/s .* -90 °C (100% of 2 passes' summary || { cat summary; exit 1; }

# Those limits pause in every column, so even the smallest crop leaves none off.
"$PROGRAM" --clicks clicks.csv --runs runs.csv --weather weather.csv --power power.csv \
  --wind-step 0.1 --temperature-step 0.1 --interval 50000000h --monthly --crop-wind 0.1 \
  > cropped.svg 2> summary || { cat summary; exit 1; }
cmp map.svg cropped.svg

# If only the calm pass is needed, the smallest crop leaves one column on the map, and the largest
# leaves one off.
for speed in 0.1 120; do
  "$PROGRAM" --clicks clicks.csv --runs runs.csv --weather weather.csv --power power.csv \
    --wind-step 0.1 --temperature-step 0.1 --interval 50000000h --target 50 --crop-wind $speed \
    > map.svg 2> summary || { cat summary; exit 1; }
  grep -q "^Not drawn: 1 pass in .* at $speed m/s or more" summary || { cat summary; exit 1; }
  python3 -c 'import xml.dom.minidom; xml.dom.minidom.parse("map.svg")'
done
