#!/usr/bin/env python3
"""Loads a large fleet into the built program several times, and checks its matches, with and
without protected settings and pins. Then it drops a model."""
import json
import os
import random
import subprocess

DEVICES = int(os.environ.get("DEVICES", 20_000))
MODELS, GENERATIONS, SETTINGS, LOADS = 4, 25, 50, 6
random.seed(1)


def ask(*arguments):
    command = [os.environ["PROGRAM"], "db", *arguments]
    answer = subprocess.run(command, check=True, stdout=subprocess.PIPE, text=True).stdout
    assert min(map(os.path.getsize, ["db/log.0", "db/log.1"])) < 1000, f"{arguments[0]} kept an old log"
    return answer


def drifted(settings):
    changed = dict(settings)
    for _ in range(3):
        changed[f"setting{random.randrange(SETTINGS + 5)}"] = str(random.randrange(3))
    changed.pop(f"setting{random.randrange(SETTINGS * 2)}", None)
    return changed


def distance(running, wanted):
    return len({name for name, _ in running.items() ^ wanted.items()})


def check_matches(pins):
    matches = dict(line.split(": ") for line in ask("matches").splitlines())
    assert len(matches) == DEVICES
    for report in reports[::7]:
        pinned = pins.get(report["device"], {})
        active = [item for item in history[report["model"]].items() if item[0] % 5 != 0]
        best, newest = min((distance(report["settings"], wanted | pinned), -number) for number, wanted in active)
        end = f", {len(pinned)} pinned" if pinned else ""
        assert matches[report["device"]] == f"{report['model']} generation {-newest}, distance {best}{end}"


def store_size():
    return sum(entry.stat().st_size for entry in os.scandir("db"))


ask("init")
history = {f"model{n}": {} for n in range(MODELS)}
for model, generations in history.items():
    settings = {f"setting{n}": "0" for n in range(SETTINGS)}
    for number in range(1, GENERATIONS + 1):
        settings = generations[number] = {**drifted(settings), "revision": str(number)}
        answer = ask("approve", model, *(f"{name}={value}" for name, value in settings.items()))
        assert answer == f"{model} generation {number} is approved\n", answer
    for number in range(5, GENERATIONS + 1, 5):
        ask("retire", model, str(number))

reports = []
for n in range(DEVICES):
    model = f"model{n % MODELS}"
    settings = drifted(history[model][random.randint(1, GENERATIONS)])
    reports.append({"device": f"pump{n}", "model": model, "settings": settings})
with open("reports.jsonl", "w") as file:
    file.writelines(json.dumps(report) + "\n" for report in reports)

ask("load", "reports.jsonl")
one_load = store_size()
for _ in range(LOADS - 1):
    ask("load", "reports.jsonl")
assert store_size() < 4 * one_load, "the log wasn't compacted as it grew"

check_matches(pins={})

# Each device now reports twenty settings of its own, and a few have pins.
patterns = [f"site{n}" for n in range(10)] + [f"cal{n}.*" for n in range(10)]
own = {pattern.replace("*", "flow"): "1" for pattern in patterns}
with open("reports.jsonl", "w") as file:
    file.writelines(json.dumps({**report, "settings": report["settings"] | own}) + "\n" for report in reports)
pins = {report["device"]: {"revision": "3", "limit": "9"} for report in reports[:35:7]}
for model in history:
    ask("protect", model, *patterns)
for device, pinned in pins.items():
    ask("pin", device, *(f"{name}={value}" for name, value in pinned.items()))
ask("load", "reports.jsonl")
check_matches(pins)

views = [["generations"], ["exceptions"], ["matches"], ["show", "model1", "5"], ["plan", "pump7"]]
before = [ask(*view) for view in views]
ask("compact")
assert [ask(*view) for view in views] == before, "a compaction changed an answer"

assert ask("approve", "model0", "rpm=1") == f"model0 generation {GENERATIONS + 1} is approved\n"

# Dropping one of the models frees its share of the space, and leaves the others as they were.
for number in history["model3"]:
    ask("retire", "model3", str(number))
views = [[view, f"model{n}"] for view in ["generations", "exceptions", "matches"] for n in range(3)]
before, full_size = [ask(*view) for view in views], store_size()
assert ask("drop", "model3") == f"model3 is dropped: {GENERATIONS} generations, {DEVICES // MODELS} devices\n"
assert [ask(*view) for view in views] == before, "a drop changed another model's answer"
ask("compact")
assert store_size() < 0.8 * full_size, "a compaction didn't free a dropped model's space"
assert ask("matches") == "".join(before[-3:])
assert ask("approve", "model3", "rpm=1") == f"model3 generation {GENERATIONS + 1} is approved\n"
