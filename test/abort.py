#!/usr/bin/env python3
# Aborts the built program while it's suspended, at each of the waits between an arming and its fire
# command. Which task wakes first, and a connection that's slow to open, can't be simulated.
import functools
import signal
import socket
import sys
import time

sys.dont_write_bytecode = True
from harness import Bench, Gun, side_by_side, time_limit, wait_until, write_vbus_plan

plan = write_vbus_plan(1)


# Once the server's backlog is full, a new connection waits.
def fill_backlog(server):
    callers = [socket.socket() for _ in range(server.request_queue_size + 2)]
    for caller in callers:
        caller.setblocking(False)
        caller.connect_ex(server.server_address)
    return callers


def abort_during(folder, seconds_after_arming, rate, is_slow_to_connect):
    gun = Gun({})
    bench = Bench(gun)
    bench.server.handle_error = lambda *_: None  # An abort resets the connection that it had opened.
    process = bench.start("run", plan, folder, "--rate", rate)
    wait_until(lambda: gun.shots, process)

    if is_slow_to_connect:
        bench.server.shutdown()
        callers = fill_backlog(bench.server)
    time.sleep(seconds_after_arming)
    process.send_signal(signal.SIGSTOP)
    if is_slow_to_connect:
        for caller in callers:
            caller.close()
        bench.serve()

    time.sleep(1.2)
    process.send_signal(signal.SIGTERM)
    time.sleep(0.5)
    fired = len(gun.fired)  # On a busy machine, the suspension may have come after the shot.
    process.send_signal(signal.SIGCONT)
    process.communicate(timeout=time_limit)
    assert len(gun.fired) == fired and gun.armed is None, folder
    assert fired or process.returncode == -signal.SIGTERM, (folder, process.returncode)

    bench.run(0, "resume", plan, folder)
    assert len(gun.fired) == 1, folder


waits = {"gap": (0.3, "10", False), "turn": (1.03, "1", False), "connection": (1.4, "10", True)}
side_by_side([
    functools.partial(abort_during, f"{name}{n}", *how) for name, how in waits.items() for n in range(4)
])
