"""A simulated discharge gun and device, behind the controller API that README.md describes."""
import argparse
import http.server
import json
import time
import uuid


class Gun:
    def __init__(self, verdicts):
        self.verdicts = verdicts  # by the discharge's number, from 1. The others pass.
        self.level = None
        self.armed = None
        self.shots = {}
        self.fired = []  # (time, setting)

    def disarm(self):
        if self.armed:
            self.shots[self.armed] = "canceled"
        self.armed = None

    def answer(self, method, path, body):
        match [method, *path.split("/")[1:]]:
            case ["PUT", "level"]:
                self.disarm()
                self.level = json.loads(body)
                return 200, self.level
            case ["POST", "arm"]:
                self.disarm()
                if json.loads(body) != self.level:
                    return 409, {"error": "the gun isn't at that level"}
                self.armed = uuid.uuid4().hex
                self.shots[self.armed] = "armed"
                return 200, {"shot": self.armed}
            case ["POST", "shots", shot, "fire"]:
                if shot != self.armed:
                    return 409, {"error": "that shot isn't armed"}
                self.armed = None
                self.fired.append((time.monotonic(), self.level))
                self.shots[shot] = self.verdicts.get(len(self.fired), "passed")
                return 200, {}
            case ["POST", "disarm"]:
                self.disarm()
                return 200, {}
            case ["GET", "shots", shot] if shot in self.shots:
                return 200, {"state": self.shots[shot]}
        return 404, {"error": "not found"}


def make_server(gun, port):
    class Handler(http.server.BaseHTTPRequestHandler):
        def respond(self):
            request = self.rfile.read(int(self.headers.get("Content-Length", 0)))
            status, value = gun.answer(self.command, self.path, request)
            body = json.dumps(value).encode()
            self.send_response(status)
            self.send_header("Content-Type", "application/json")
            self.send_header("Content-Length", str(len(body)))
            self.end_headers()
            self.wfile.write(body)

        do_GET = do_POST = do_PUT = respond

        def log_message(self, *_):
            pass

    return http.server.HTTPServer(("127.0.0.1", port), Handler)


if __name__ == "__main__":
    parser = argparse.ArgumentParser(description=__doc__)
    parser.add_argument("port", type=int)
    parser.add_argument("--glitch", type=int, metavar="N", help="the device glitches at discharge N")
    parser.add_argument("--reset", type=int, metavar="N", help="the device resets at discharge N")
    options = parser.parse_args()
    gun = Gun({options.glitch: "glitched", options.reset: "reset"})
    make_server(gun, options.port).serve_forever()
