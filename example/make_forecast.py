"""Prints a made-up hourly forecast for 2028. An argument sets its usual load in MW."""
import datetime
import math
import sys

usual_mw = float(sys.argv[1]) if len(sys.argv) > 1 else 50

print("date,hour,mw")
for day in range(366):
    date = datetime.date(2028, 1, 1) + datetime.timedelta(days=day)
    hours = list(range(24))
    if date == datetime.date(2028, 3, 26):
        hours.remove(2)
    if date == datetime.date(2028, 10, 29):
        hours.insert(2, 2)

    season = 1 + 0.2 * math.cos(2 * math.pi * (day - 15) / 366)
    swing = 0.5 if date.weekday() < 5 else 0.2
    for hour in hours:
        daytime = max(0, math.sin(math.pi * (hour - 5) / 17))
        print(f"{date},{hour:02}:00,{usual_mw * season * (0.8 + swing * daytime):.3f}")
