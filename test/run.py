#!/usr/bin/env python3
# Runs the built program against the simulated gun, on a real socket and in real time.
import contextlib
import json
import os
import pathlib
import signal
import subprocess
import sys
import threading
import time

demo = pathlib.Path(__file__).resolve().parent.parent / "demo"
sys.dont_write_bytecode = True
sys.path.insert(0, str(demo))
import simulated_gun

gun = simulated_gun.Gun({2: "glitched", 3: "reset", 14: "reset"})
server = simulated_gun.make_server(gun, int(os.environ["PORT"]))
threading.Thread(target=server.serve_forever, daemon=True).start()
os.environ["GUN_URL"] = f"http://127.0.0.1:{server.server_port}"


def start(*arguments, stderr=None):
    command = [os.environ["PROGRAM"], *arguments]
    return subprocess.Popen(command, stdout=subprocess.PIPE, stderr=stderr, text=True)


def finish(process, exit_code):
    output, _ = process.communicate(timeout=120)
    assert process.returncode == exit_code, (process.args, process.returncode)
    return output


def stop_after(count, process, how):
    while len(gun.fired) < count:
        assert process.poll() is None, process.returncode
        time.sleep(0.001)
    process.send_signal(how)
    finish(process, -how)


# The demo plan, through a reset, an abort and a kill.
plan = str(demo / "plan.json")
finish(start("run", plan, "first"), 3)
assert len(gun.fired) == 3 and gun.armed is None
stop_after(5, start("resume", plan, "first"), signal.SIGINT)
assert gun.armed is None
stop_after(8, start("resume", plan, "first"), signal.SIGKILL)

# The controller comes back on another port, and the run follows it only once it's moved.
moved = simulated_gun.make_server(gun, 0)
threading.Thread(target=moved.serve_forever, daemon=True).start()
os.environ["GUN_URL"] = f"http://127.0.0.1:{moved.server_port}/"
assert finish(start("resume", plan, "first"), 2) == "" and len(gun.fired) == 8
assert finish(start("move", "first"), 0) == ""
report = finish(start("resume", plan, "first"), 1)

assert [(s["pin"], s["volts"], s["polarity"]) for _, s in gun.fired] == (
    [("VBUS", 4000, "positive"), ("VBUS", 4000, "negative")] * 2
    + [("VBUS", 8000, "positive"), ("VBUS", 8000, "negative")] * 2
    + [("D+", 2000, "negative")] * 2
    + [("D+", 2000, "positive")] * 2
), gun.fired
assert "Pin VBUS (maximum 8000 V): reset\n" in report, report
assert "Pin D+ (maximum 2000 V): passed\n" in report, report
assert report.count("2 of 2") == 6, report
assert finish(start("report", "first"), 1) == report

# A plan far larger than any real one, with the largest count, as far as a reset.
pin = {"max_volts": 8000, "levels": [1000, 2000, 4000, 8000], "polarities": ["positive", "negative"]}
pins = [{"name": f"P{n}", "count": 2**63 - 1, **pin} for n in range(5000)]
pathlib.Path("large.json").write_text(json.dumps({"pins": pins}))
assert len(finish(start("check", "large.json"), 0).splitlines()) == 5000
assert finish(start("run", "large.json", "large"), 3).count("Pin P") == 5000
assert len(gun.fired) == 14
assert finish(start("move", "large"), 0) == ""
assert finish(start("give-up", "large", "P4999"), 0) == ""
assert finish(start("report", "large"), 1).count("(skipped)") == 8

# An abort disarms the gun even if standard error is full, as when it goes to a pager.
reader, writer = os.pipe()
os.set_blocking(writer, False)
with contextlib.suppress(BlockingIOError):
    while True:
        os.write(writer, b"x")
os.set_blocking(writer, True)
process = start("run", plan, "unread", stderr=writer)
while gun.armed is None:
    assert process.poll() is None, process.returncode
    time.sleep(0.001)
time.sleep(0.1)
process.send_signal(signal.SIGTERM)
finish(process, -signal.SIGTERM)
assert len(gun.fired) == 14 and gun.armed is None, gun.armed

# One pin stops at a glitch, and is then fired at a lower level. Another is given up after a reset.
gun.verdicts.update({15: "glitched", 17: "reset"})
pin = {"max_volts": 8000, "levels": [4000, 8000, 2000], "polarities": ["positive"], "count": 1}
pins = [{"name": "A", "stop_on_failure": True, **pin}, {"name": "-VB", "criterion": "B", **pin}]
pathlib.Path("skips.json").write_text(json.dumps({"pins": pins}))
finish(start("run", "skips.json", "skips"), 3)
assert finish(start("give-up", "skips", "-VB"), 0) == ""
report = finish(start("resume", "skips.json", "skips"), 1)
assert [(s["pin"], s["volts"]) for _, s in gun.fired[14:]] == [("A", 4000), ("A", 2000), ("-VB", 4000)]
assert "Criterion A: failed at 4000 V. Withstood 2000 V.\n" in report, report
assert "Criterion B: failed at 4000 V. Withstood no level. Given up.\n" in report, report

# The large plan again, with a margin that takes its top level to the maximum, through two resets.
gun.verdicts.update({18: "reset", 20: "reset"})
pin = {"max_volts": 8800, "levels": [251, 8000, 2000, 4000], "polarities": ["positive"], "count": 1}
pins = [{"name": f"P{n}", **pin} for n in range(5000)]
pathlib.Path("margin.json").write_text(json.dumps({"margin_percent": 10, "pins": pins}))
assert finish(start("check", "margin.json"), 0).count("at 277, 8800, 2200, 4400 V\n") == 5000
finish(start("run", "margin.json", "margin"), 3)
report = finish(start("resume", "margin.json", "margin"), 3)
assert [s["volts"] for _, s in gun.fired[17:]] == [277, 8800, 2200], gun.fired
assert report.startswith("Levels include a margin of 10%.\n\nPin P0 ")
assert [int(row.split()[0]) for row in report.splitlines() if "1 of 1" in row] == [277, 8800, 2200]

times = [at for at, _ in gun.fired]
assert all(later - earlier >= 1 for earlier, later in zip(times, times[1:])), times
