"""What the scripts here share: the simulated gun on a real socket, and the built program."""
import concurrent.futures
import contextlib
import json
import os
import pathlib
import subprocess
import sys
import threading
import time

demo = pathlib.Path(__file__).resolve().parent.parent / "demo"
sys.path.insert(0, str(demo))
from simulated_gun import Gun, make_server

time_limit = 60  # seconds for one command


class Bench:
    """Serves a gun on a free port, and starts commands whose GUN_URL names it."""

    def __init__(self, gun):
        self.server = make_server(gun, 0)
        self.url = f"http://127.0.0.1:{self.server.server_port}"
        self.serve()

    def serve(self):
        threading.Thread(target=self.server.serve_forever, args=[0.01], daemon=True).start()

    def start(self, *arguments, stderr=None):
        return subprocess.Popen(
            [os.environ["PROGRAM"], *arguments],
            env={**os.environ, "GUN_URL": self.url},
            stdout=subprocess.PIPE,
            stderr=stderr,
            text=True,
        )

    def run(self, exit_code, *arguments, stderr=None):
        return finish(self.start(*arguments, stderr=stderr), exit_code)


def finish(process, exit_code):
    """Waits for a command to end with this code, and returns its standard output."""
    output, _ = process.communicate(timeout=time_limit)
    assert process.returncode == exit_code, (process.args, process.returncode)
    return output


def wait_until(condition, process):
    """The command has to keep running until the condition holds."""
    while not condition():
        assert process.poll() is None, (process.args, process.returncode)
        time.sleep(0.001)


def write_plan(path, pins, **fields):
    pathlib.Path(path).write_text(json.dumps({**fields, "pins": pins}))
    return path


def write_vbus_plan(count):
    pin = {"name": "VBUS", "max_volts": 4000, "levels": [4000], "polarities": ["positive"]}
    return write_plan("plan.json", [{**pin, "count": count}])


def closed_pipe():
    """An output whose reader has gone, as when Ctrl-C ends tee."""
    reader, writer = os.pipe()
    os.close(reader)
    return writer


def full_pipe():
    """An output that nobody is reading, as under a pager."""
    _, writer = os.pipe()
    os.set_blocking(writer, False)
    with contextlib.suppress(BlockingIOError):
        while True:
            os.write(writer, b"x")
    os.set_blocking(writer, True)
    return writer


def side_by_side(stories):
    """Calls all these functions at once, and fails if any does."""
    with concurrent.futures.ThreadPoolExecutor(len(stories)) as pool:
        for story in [pool.submit(story) for story in stories]:
            story.result()
