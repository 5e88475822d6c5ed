#!/usr/bin/env python3
"""Gathers a year of short hourly logs from one turbine, which has to take seconds and not hours."""
import os
import resource
import subprocess
import sys

HOURS = 24 * 365

if 0 <= resource.getrlimit(resource.RLIMIT_NOFILE)[1] < HOURS + 100:
    with open(os.environ["SKIP_FILE"], "w") as file:
        file.write("the limit on open files is too low")
    sys.exit()

logs = [f"banner\n{hour}\n" + "rpm=14\n" * (hour % 7) for hour in range(HOURS)]
os.makedirs("farm/T1")
for hour, log in enumerate(logs):
    name = "farm/T1/wt.log" + (f"-{2027000000 + hour}" if hour < HOURS - 1 else "")
    with open(name, "w") as file:
        file.write(log)

subprocess.run([os.environ["PROGRAM"], "farm", "out", "--once"], check=True, timeout=50)
with open("out/archive.tsv") as archive:
    assert "".join(record.split("\t")[3] for record in archive) == "".join(logs)
