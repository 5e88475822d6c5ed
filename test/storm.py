#!/usr/bin/env python3
"""Kills the built follower again and again, while real controllers write and rotate their logs."""
import os
import random
import shutil
import subprocess
import time
from concurrent.futures import ThreadPoolExecutor

COMMAND = [os.environ["PROGRAM"], "farm", "out", "--linger", "1s"]
BANNER = ["WTC-3000 controller " + "=" * 5000, "time,rpm,kw"]
STYLES = ["rename", "dated", "gzip", "copy", "holes", "delete"]
LOGS = 25


def rotate(style, live, done):
    suffix = ".gz" if style == "gzip" else ""
    if style == "delete":
        return os.remove(live)
    if style == "dated":
        return os.rename(live, f"{live}-{20270100 + done}")
    for n in range(done - 1, 0, -1):
        os.rename(f"{live}.{n}{suffix}", f"{live}.{n + 1}{suffix}")
    if style in ("copy", "holes"):
        shutil.copyfile(live, f"{live}.1")
        return os.truncate(live, 0)
    os.rename(live, f"{live}.1")
    if style == "gzip":
        subprocess.run(["gzip", f"{live}.1"], check=True)


def control(style):
    """Plays one turbine, and returns the lines of each of its logs."""
    rng, live, logs, number = random.Random(style), f"farm/{style}/wt.log", [], 0
    file = open(live, "wb", buffering=0)
    while len(logs) < LOGS:
        if logs:
            rotate(style, live, len(logs))
            if style != "holes":  # That one keeps its position in the truncated file.
                file.close()
                file = open(live, "ab", buffering=0)
        count = rng.randint(1, 120)
        logs.append(BANNER + [str(number + i) for i in range(count)])
        number += count
        for line in logs[-1]:
            file.write(line[:1].encode())
            time.sleep(rng.random() / 150)
            file.write(line[1:].encode() + b"\n")
    file.close()
    return logs


def check(style, logs, records):
    written = [line for log in logs for line in log]
    landed = [text for kind, text in records if kind == "line"]
    assert all(kind != "fragment" for kind, _ in records), style
    if style in ("rename", "dated"):
        assert len(records) == len(landed), f"{style}: a needless gap"
    if style != "delete":
        reasons = {text.split(":")[0] for kind, text in records if kind == "gap"}
        assert reasons <= {"copied", "lookalike"}, f"{style}: a false alarm in {reasons}"
        assert landed == written, f"{style}: {len(landed)} lines landed, of {len(written)}"
        return

    # Deleted lines may be gone, but only where the archive says so.
    last, after_gap = -1, False
    for kind, text in records:
        if kind == "gap":
            after_gap = True
        elif text not in BANNER:
            assert int(text) == last + 1 or (int(text) > last and after_gap), (last, text)
            last, after_gap = int(text), False
    assert set(logs[-1]) <= set(landed)


def read_archive():
    with open("out/archive.tsv", "rb") as archive:
        return archive.read()


for style in STYLES:
    os.makedirs(f"farm/{style}")
    open(f"farm/{style}/wt.log", "w").close()
subprocess.run(COMMAND + ["--once"], check=True, timeout=60)

after_kills = []
with ThreadPoolExecutor(len(STYLES)) as pool:
    controllers = {style: pool.submit(control, style) for style in STYLES}
    while not all(controller.done() for controller in controllers.values()):
        follower = subprocess.Popen(COMMAND)
        time.sleep(random.choice([random.uniform(0, 1.5), random.uniform(0.5, 0.55)]))
        follower.kill()
        assert follower.wait() == -9
        after_kills.append(read_archive())

subprocess.run(COMMAND + ["--once"], check=True, timeout=60)
archive = read_archive()
assert all(archive.startswith(earlier) for earlier in after_kills), "a record was taken back"
fields = [record.split("\t", 3) for record in archive.decode().splitlines()]
for style, controller in controllers.items():
    check(style, controller.result(), [(kind, text) for tag, _, kind, text in fields if tag == style])
