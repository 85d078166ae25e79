#!/usr/bin/env python3
"""Runs the built program from several threads at once, and kills many of the runs."""
import os
import random
import re
import subprocess
import time
from concurrent.futures import ThreadPoolExecutor

COMMAND = [os.environ["PROGRAM"], "db"]
APPROVALS = 200


def ask(*arguments):
    return subprocess.run(COMMAND + list(arguments), check=True, stdout=subprocess.PIPE, text=True).stdout


def approve(rpm):
    """Returns the generation's number, or None if the run was killed before it gave one."""
    process = subprocess.Popen(COMMAND + ["approve", "px", f"rpm={rpm}"], stdout=subprocess.PIPE, text=True)
    is_killed = rpm % 2 == 1
    if is_killed:
        time.sleep(random.uniform(0, 0.02))
        process.kill()
    answer = process.communicate()[0]
    assert process.returncode == 0 or (is_killed and process.returncode == -9), process.returncode
    return int(re.fullmatch(r"px generation (\d+) is approved\n", answer)[1]) if answer else None


ask("init")
with ThreadPoolExecutor(4) as pool:
    numbers = list(pool.map(approve, range(APPROVALS)))

confirmed = [(rpm, number) for rpm, number in enumerate(numbers) if number is not None]
assert len({number for _, number in confirmed}) == len(confirmed), "a number was given out twice"
for rpm, number in confirmed:
    assert ask("show", "px", str(number)) == f"px generation {number}: active, 1 setting\n  rpm={rpm}\n"
