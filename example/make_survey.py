"""Writes a made-up survey: make_survey.py FOLDER [NIGHTS [DETECTORS]]

Prints how many passes it made, and how many of them can be matched.
"""
import math
import random
import sys
from datetime import datetime, timedelta
from pathlib import Path

FIRST_DUSK = datetime(2026, 7, 15, 20)
READING = timedelta(minutes=10)
READINGS_PER_NIGHT = 54
POWER_CURVE = [
    (3, 0), (4, 90), (5, 210), (6, 390), (7, 640), (8, 970),
    (9, 1370), (10, 1780), (11, 2120), (12, 2300), (25, 2300),
]

rng = random.Random(7)


def stamp(time):
    return time.isoformat(timespec="milliseconds") + "Z"


def night_of_weather(night, dusk):
    usual_wind = rng.weibullvariate(6.3, 2.6)
    warmth = 15 + 6 * math.cos(night / 38) + rng.gauss(0, 2.8) - 0.2 * usual_wind
    gust = 0
    for step in range(READINGS_PER_NIGHT):
        gust = 0.9 * gust + rng.gauss(0, 0.45)
        yield dusk + step * READING, abs(usual_wind + gust), warmth + 3 - step / 9


def pass_times(start, wind, temperature):
    """Bats like calm, warm air. Passes are ten seconds apart or more."""
    chance = 0.04 / (1 + math.exp(1.1 * (wind - 4))) / (1 + math.exp(0.55 * (15 - temperature)))
    return [start + timedelta(seconds=10 * slot) for slot in range(60) if rng.random() < chance]


def write_survey(folder, nights=100, detector_count=2):
    folder.mkdir(parents=True, exist_ok=True)
    points = "".join(f"{wind},{power}\n" for wind, power in POWER_CURVE)
    (folder / "power.csv").write_text("wind,power\n" + points)
    made = matched = 0
    with open(folder / "clicks.csv", "w") as clicks, open(folder / "runs.csv", "w") as runs, \
            open(folder / "weather.csv", "w") as weather:
        print("detector,time", file=clicks)
        print("detector,start,end", file=runs)
        print("time,wind,temperature", file=weather)
        for night in range(nights):
            dusk = FIRST_DUSK + timedelta(days=night)
            stops = {}
            for number in range(1, detector_count + 1):
                has_flat_battery = rng.random() < 0.1
                stop = dusk + READING * (20 if has_flat_battery else READINGS_PER_NIGHT)
                stops[f"T{number}"] = stop
                print(f"T{number},{stamp(dusk)},{stamp(stop)}", file=runs)

            for time, wind, temperature in night_of_weather(night, dusk):
                is_logged = rng.random() > 0.02
                if is_logged:
                    print(f"{stamp(time)},{wind:.2f},{temperature:.1f}", file=weather)
                for detector in [name for name, stop in stops.items() if time < stop]:
                    for start in pass_times(time, wind, temperature):
                        made += 1
                        matched += is_logged
                        for click in range(rng.randint(3, 20)):
                            heard = start + timedelta(milliseconds=90 * click)
                            print(f"{detector},{stamp(heard)}", file=clicks)

    print(f"{made:,} passes: {matched:,} matched")


if not 2 <= len(sys.argv) <= 4:
    sys.exit(__doc__)
write_survey(Path(sys.argv[1]), *map(int, sys.argv[2:]))
