#!/usr/bin/env python3
# Aborts the built program while it's suspended, at each of the waits between an arming and its fire
# command. Which task wakes first, and a connection that's slow to open, can't be simulated.
import concurrent.futures
import json
import os
import pathlib
import signal
import socket
import subprocess
import sys
import threading
import time

sys.dont_write_bytecode = True
sys.path.insert(0, str(pathlib.Path(__file__).resolve().parent.parent / "demo"))
import simulated_gun

pin = {"name": "VBUS", "max_volts": 4000, "levels": [4000], "polarities": ["positive"], "count": 1}
pathlib.Path("plan.json").write_text(json.dumps({"pins": [pin]}))


def serve(server):
    threading.Thread(target=server.serve_forever, args=[0.01], daemon=True).start()


# Once the server's backlog is full, a new connection waits.
def fill_backlog(server):
    callers = [socket.socket() for _ in range(server.request_queue_size + 2)]
    for caller in callers:
        caller.setblocking(False)
        caller.connect_ex(server.server_address)
    return callers


def abort_during(folder, seconds_after_arming, rate, is_slow_to_connect):
    gun = simulated_gun.Gun({})
    server = simulated_gun.make_server(gun, 0)
    server.handle_error = lambda *_: None  # An abort resets the connection that it had opened.
    serve(server)
    options = {
        "env": {**os.environ, "GUN_URL": f"http://127.0.0.1:{server.server_port}"},
        "stdout": subprocess.DEVNULL,
    }
    process = subprocess.Popen([os.environ["PROGRAM"], "run", "plan.json", folder, "--rate", rate], **options)
    while not gun.shots:
        assert process.poll() is None, process.returncode
        time.sleep(0.001)

    if is_slow_to_connect:
        server.shutdown()
        callers = fill_backlog(server)
    time.sleep(seconds_after_arming)
    process.send_signal(signal.SIGSTOP)
    if is_slow_to_connect:
        for caller in callers:
            caller.close()
        serve(server)

    time.sleep(1.2)
    process.send_signal(signal.SIGTERM)
    time.sleep(0.5)
    fired = len(gun.fired)  # On a busy machine, the suspension may have come after the shot.
    process.send_signal(signal.SIGCONT)
    process.wait(timeout=60)
    assert len(gun.fired) == fired and gun.armed is None, folder
    assert fired or process.returncode == -signal.SIGTERM, (folder, process.returncode)

    subprocess.run([os.environ["PROGRAM"], "resume", "plan.json", folder], check=True, timeout=60, **options)
    assert len(gun.fired) == 1, folder


waits = {"gap": (0.3, "10", False), "turn": (1.03, "1", False), "connection": (1.4, "10", True)}
with concurrent.futures.ThreadPoolExecutor(12) as pool:
    trials = [pool.submit(abort_during, f"{name}{n}", *how) for name, how in waits.items() for n in range(4)]
    for trial in trials:
        trial.result()
