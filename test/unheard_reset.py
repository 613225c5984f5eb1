#!/usr/bin/env python3
# Aborts the built program as the device resets, with its messages going to a real pipe that nobody
# hears: one that's closed, as when Ctrl-C ends tee, or one that's full, as under a pager.
import contextlib
import json
import os
import pathlib
import signal
import subprocess
import sys
import threading

sys.dont_write_bytecode = True
sys.path.insert(0, str(pathlib.Path(__file__).resolve().parent.parent / "demo"))
import simulated_gun

pin = {"name": "VBUS", "max_volts": 4000, "levels": [4000], "polarities": ["positive"], "count": 3}
pathlib.Path("plan.json").write_text(json.dumps({"pins": [pin]}))


class AbortingGun(simulated_gun.Gun):
    victim = None

    def answer(self, method, path, body):
        if method == "GET" and self.victim:
            self.victim.send_signal(signal.SIGTERM)
        return super().answer(method, path, body)


def closed_pipe():
    reader, writer = os.pipe()
    os.close(reader)
    return writer


def full_pipe():
    _, writer = os.pipe()
    os.set_blocking(writer, False)
    with contextlib.suppress(BlockingIOError):
        while True:
            os.write(writer, b"x")
    os.set_blocking(writer, True)
    return writer


def start(verb, folder, stderr=subprocess.PIPE):
    command = [os.environ["PROGRAM"], verb, "plan.json", folder]
    return subprocess.Popen(command, stdout=subprocess.DEVNULL, stderr=stderr, text=True)


for folder, pipe in [("closed", closed_pipe()), ("full", full_pipe())]:
    gun = AbortingGun({1: "reset"})
    server = simulated_gun.make_server(gun, 0)
    threading.Thread(target=server.serve_forever, daemon=True).start()
    os.environ["GUN_URL"] = f"http://127.0.0.1:{server.server_port}"

    gun.victim = start("run", folder, pipe)
    assert gun.victim.wait(timeout=60) == -signal.SIGTERM, folder
    gun.victim = None
    gun.shots.clear()  # The controller restarts.

    # A resume that can't be heard either leaves the reset to the next.
    assert start("resume", folder, closed_pipe()).wait(timeout=60) == 3, folder
    telling = start("resume", folder)
    said = telling.communicate(timeout=60)[1]
    assert said == "esd: the device reset on VBUS at 4000 V positive. Resume when it's ready\n", said
    assert telling.returncode == 3 and len(gun.fired) == 1, folder

    assert start("resume", folder).wait(timeout=60) == 1 and len(gun.fired) == 3, folder
