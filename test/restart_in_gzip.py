#!/usr/bin/env python3
"""Kills and restarts the built follower each night, while 30 turbines rotate with the real gzip."""
import os
import random
import subprocess
import time
from concurrent.futures import ThreadPoolExecutor

COMMAND = [os.environ["PROGRAM"], "farm", "out"]
TURBINES = [f"T{number}" for number in range(30)]
NIGHTS = int(os.environ.get("NIGHTS", 12))
WINDOW = 0.3  # All of the turbines rotate within this many seconds.


def rotate(turbine, night):
    time.sleep(random.uniform(0, WINDOW))
    number = int(turbine[1:])
    steps = [f"echo end{night - 1} >> wt.log"]
    steps += [f"mv wt.log.{n}.gz wt.log.{n + 1}.gz" for n in range(night - 1, 0, -1)]
    steps.append("cp wt.log wt.log.1" if number % 2 else "mv wt.log wt.log.1")
    steps.append(f"printf 'B\\nstart{night}\\n' > wt.log")

    # Real gzip leaves both files only for an instant, so some turbines draw that out.
    steps.append("gzip wt.log.1" if number % 3 else "gzip -k wt.log.1; sleep 0.05; rm wt.log.1")
    subprocess.run(["sh", "-ec", "; ".join(steps)], cwd=f"farm/{turbine}", check=True)


for turbine in TURBINES:
    os.makedirs(f"farm/{turbine}")
    with open(f"farm/{turbine}/wt.log", "w") as log:
        log.write("B\nstart0\n")
subprocess.run(COMMAND + ["--once"], check=True, timeout=60)

follower = subprocess.Popen(COMMAND)
try:
    with ThreadPoolExecutor(len(TURBINES)) as pool:
        for night in range(1, NIGHTS + 1):
            rotations = [pool.submit(rotate, turbine, night) for turbine in TURBINES]
            time.sleep(random.uniform(0, WINDOW))
            follower.kill()
            assert follower.wait() == -9
            follower = subprocess.Popen(COMMAND)
            for rotation in rotations:
                rotation.result()
            time.sleep(0.7)  # So that this run commits what it made of the night.
finally:
    follower.kill()
    follower.wait()

subprocess.run(COMMAND + ["--once"], check=True, timeout=60)
with open("out/archive.tsv") as archive:
    records = [record.rstrip("\n").split("\t") for record in archive]
written = [line for n in range(NIGHTS + 1) for line in ("B", f"start{n}", f"end{n}")][:-1]
for turbine in TURBINES:
    own = [(kind, text) for tag, _, kind, text in records if tag == turbine]
    assert [text for kind, text in own if kind == "line"] == written, (turbine, own)

    # A log that's read from its .gz is a copy, and is in doubt if none of it had been read before.
    others = {text.split(":")[0] for kind, text in own if kind != "line"}
    assert others <= {"copied", "lookalike"}, (turbine, own)
