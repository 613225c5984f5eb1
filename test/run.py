#!/usr/bin/env python3
# Runs the built program against the simulated gun, on a real socket and in real time. Each story
# has a gun of its own.
import functools
import signal
import sys
import time

sys.dont_write_bytecode = True
from harness import Bench, Gun, demo, finish, full_pipe, side_by_side, wait_until, write_plan

demo_plan = str(demo / "plan.json")


# The demo plan, through a reset, an abort, a kill and a move.
def interrupted_demo(gun):
    gun.verdicts = {2: "glitched", 3: "reset"}
    bench = Bench(gun)

    def resume_until(count, how):
        process = bench.start("resume", demo_plan, "first")
        wait_until(lambda: len(gun.fired) >= count, process)
        process.send_signal(how)
        finish(process, -how)

    bench.run(3, "run", demo_plan, "first")
    assert len(gun.fired) == 3 and gun.armed is None
    resume_until(5, signal.SIGINT)
    assert gun.armed is None
    resume_until(8, signal.SIGKILL)

    # The controller comes back on another port, and the run follows it only once it's moved.
    moved = Bench(gun)
    moved.url += "/"
    assert moved.run(2, "resume", demo_plan, "first") == "" and len(gun.fired) == 8
    assert moved.run(0, "move", "first") == ""
    report = moved.run(1, "resume", demo_plan, "first")

    assert [(s["pin"], s["volts"], s["polarity"]) for _, s in gun.fired] == (
        [("VBUS", 4000, "positive"), ("VBUS", 4000, "negative")] * 2
        + [("VBUS", 8000, "positive"), ("VBUS", 8000, "negative")] * 2
        + [("D+", 2000, "negative")] * 2
        + [("D+", 2000, "positive")] * 2
    ), gun.fired
    assert "Pin VBUS (maximum 8000 V): reset\n" in report, report
    assert "Pin D+ (maximum 2000 V): passed\n" in report, report
    assert report.count("2 of 2") == 6, report
    assert moved.run(1, "report", "first") == report


# A second device's run starts as the first one's ends, and has to keep the gap too.
def next_device(gun):
    gun.verdicts = {1: "reset", 2: "reset"}
    bench = Bench(gun)
    for folder in ["unit1", "unit2"]:
        bench.run(3, "run", demo_plan, folder)
    assert len(gun.fired) == 2


# A plan far larger than any real one, with the largest count, as far as a reset.
def large_plan(gun):
    gun.verdicts = {2: "reset"}
    bench = Bench(gun)
    pin = {"max_volts": 8000, "levels": [1000, 2000, 4000, 8000], "polarities": ["positive", "negative"]}
    plan = write_plan("large.json", [{"name": f"P{n}", "count": 2**63 - 1, **pin} for n in range(5000)])
    assert len(bench.run(0, "check", plan).splitlines()) == 5000
    assert bench.run(3, "run", plan, "large").count("Pin P") == 5000
    assert len(gun.fired) == 2
    assert bench.run(0, "move", "large") == ""
    assert bench.run(0, "give-up", "large", "P4999") == ""
    assert bench.run(1, "report", "large").count("(skipped)") == 8


# An abort disarms the gun even if standard error is full.
def unread_output(gun):
    process = Bench(gun).start("run", demo_plan, "unread", stderr=full_pipe())
    wait_until(lambda: gun.armed, process)
    time.sleep(0.1)
    process.send_signal(signal.SIGTERM)
    finish(process, -signal.SIGTERM)
    assert not gun.fired and gun.armed is None, gun.armed


# One pin stops at a glitch, and is then fired at a lower level. Another is given up after a reset.
def skips(gun):
    gun.verdicts = {1: "glitched", 3: "reset"}
    bench = Bench(gun)
    pin = {"max_volts": 8000, "levels": [4000, 8000, 2000], "polarities": ["positive"], "count": 1}
    pins = [{"name": "A", "stop_on_failure": True, **pin}, {"name": "-VB", "criterion": "B", **pin}]
    plan = write_plan("skips.json", pins)
    bench.run(3, "run", plan, "skips")
    assert bench.run(0, "give-up", "skips", "-VB") == ""
    report = bench.run(1, "resume", plan, "skips")
    assert [(s["pin"], s["volts"]) for _, s in gun.fired] == [("A", 4000), ("A", 2000), ("-VB", 4000)]
    assert "Criterion A: failed at 4000 V. Withstood 2000 V.\n" in report, report
    assert "Criterion B: failed at 4000 V. Withstood no level. Given up.\n" in report, report


# A large plan with a margin that takes its top level to the maximum, through two resets.
def large_plan_with_margin(gun):
    gun.verdicts = {1: "reset", 3: "reset"}
    bench = Bench(gun)
    pin = {"max_volts": 8800, "levels": [251, 8000, 2000, 4000], "polarities": ["positive"], "count": 1}
    plan = write_plan("margin.json", [{"name": f"P{n}", **pin} for n in range(5000)], margin_percent=10)
    assert bench.run(0, "check", plan).count("at 277, 8800, 2200, 4400 V\n") == 5000
    bench.run(3, "run", plan, "margin")
    report = bench.run(3, "resume", plan, "margin")
    assert [s["volts"] for _, s in gun.fired] == [277, 8800, 2200], gun.fired
    assert report.startswith("Levels include a margin of 10%.\n\nPin P0 ")
    assert [int(row.split()[0]) for row in report.splitlines() if "1 of 1" in row] == [277, 8800, 2200]


def play(story):
    gun = Gun({})
    story(gun)
    times = [at for at, _ in gun.fired]
    assert all(later - earlier >= 1 for earlier, later in zip(times, times[1:])), (story, times)


stories = [interrupted_demo, next_device, large_plan, unread_output, skips, large_plan_with_margin]
side_by_side([functools.partial(play, story) for story in stories])
