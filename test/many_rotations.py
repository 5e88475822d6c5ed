#!/usr/bin/env python3
"""Gathers a year of short hourly logs from one turbine, which has to take seconds and not hours."""
import gzip
import os
import resource
import subprocess
import sys

HOURS = 24 * 365

if 0 <= resource.getrlimit(resource.RLIMIT_NOFILE)[1] < HOURS + 100:
    with open(os.environ["SKIP_FILE"], "w") as file:
        file.write("the limit on open files is too low")
    sys.exit()

# The name of the log of each hour, by how many hours old it is.
NAMINGS = {
    "stamped": lambda age: f"wt.log-{2027009999 - age}" if age else "wt.log",
    "counted": lambda age: f"wt.log.{age}" if age else "wt.log",
    "gzipped": lambda age: f"old/wt-{2027009999 - age}.log.gz" if age else "wt.log",
    "dated": lambda age: f"wt-{2027009999 - age}.log",
}

logs = [f"banner\n{hour}\n" + "rpm=14\n" * (hour % 7) for hour in range(HOURS)]
for naming, name_of in NAMINGS.items():
    os.makedirs(f"{naming}/T1/old")
    for hour, log in enumerate(logs):
        name = f"{naming}/T1/{name_of(HOURS - 1 - hour)}"
        with open(name, "wb") as file:
            file.write(gzip.compress(log.encode()) if name.endswith(".gz") else log.encode())

    command = [os.environ["PROGRAM"], naming, f"{naming}-out", "--once"]
    for _ in range(2):
        subprocess.run(command, check=True, timeout=50)

    with open(f"{naming}-out/archive.tsv") as archive:
        records = [record.split("\t") for record in archive]
    assert "".join(text for _, _, kind, text in records if kind == "line") == "".join(logs), naming
