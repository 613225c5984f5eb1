#!/usr/bin/env python3
# Aborts the built program as the device resets, with its messages going to a real pipe that nobody
# hears: one that's closed, as when Ctrl-C ends tee, or one that's full, as under a pager.
import signal
import subprocess
import sys

sys.dont_write_bytecode = True
from harness import Bench, Gun, closed_pipe, finish, full_pipe, time_limit, write_vbus_plan

plan = write_vbus_plan(3)


class AbortingGun(Gun):
    victim = None

    def answer(self, method, path, body):
        if method == "GET" and self.victim:
            self.victim.send_signal(signal.SIGTERM)
        return super().answer(method, path, body)


for folder, pipe in [("closed", closed_pipe()), ("full", full_pipe())]:
    gun = AbortingGun({1: "reset"})
    bench = Bench(gun)

    gun.victim = bench.start("run", plan, folder, stderr=pipe)
    finish(gun.victim, -signal.SIGTERM)
    gun.victim = None
    gun.shots.clear()  # The controller restarts.

    # A resume that can't be heard either leaves the reset to the next.
    bench.run(3, "resume", plan, folder, stderr=closed_pipe())
    telling = bench.start("resume", plan, folder, stderr=subprocess.PIPE)
    said = telling.communicate(timeout=time_limit)[1]
    assert said == "esd: the device reset on VBUS at 4000 V positive. Resume when it's ready\n", said
    assert telling.returncode == 3 and len(gun.fired) == 1, folder

    bench.run(1, "resume", plan, folder)
    assert len(gun.fired) == 3, folder
