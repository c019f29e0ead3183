"""Two pretend airlines for trying the command, at /a and /b of one loopback port.

usage: python3 airlines.py PORT [FLIGHT=ROOM | loaded=TAG]...

A flight that isn't listed has room for everything. GET /held lists the space that's held, as a line
for each bag and flight. The server stops by itself after ten minutes.
"""
import collections
import http.server
import json
import sys
import threading

settings = [argument.split("=") for argument in sys.argv[2:]]
loaded = {tag for name, tag in settings if name == "loaded"}
room = {flight: int(bags) for flight, bags in settings if flight != "loaded"}
held = {}  # The bag and flight of each claim, by its path.
taken = collections.Counter()
released = set()
lock = threading.Lock()


class Airlines(http.server.BaseHTTPRequestHandler):
    protocol_version = "HTTP/1.1"
    disable_nagle_algorithm = True

    def do_GET(self):
        if self.path == "/held":
            with lock:
                lines = sorted(f"{bag} {flight}\n" for bag, flight in held.values())
            return self.reply(200, "".join(lines))
        scan = {"event": "loaded", "airport": "AMS", "at": "2040-03-01T08:40:00Z"}
        tag = self.path.split("/")[-2]
        self.reply(200, json.dumps({"scans": [scan] if tag in loaded else []}))

    def do_PUT(self):
        claim = json.loads(self.rfile.read(int(self.headers["Content-Length"])))
        flight = claim["flight"]
        with lock:
            has_room = taken[flight] < room.get(flight, float("inf"))
            if has_room and self.path not in held and self.path not in released:
                held[self.path] = (claim["bag"], flight)
                taken[flight] += 1
            is_confirmed = self.path in held
        if is_confirmed:
            self.reply(200, '{"status":"confirmed"}')
        else:
            self.reply(409, "{}")

    def do_DELETE(self):
        with lock:
            released.add(self.path)
            if self.path in held:
                taken[held.pop(self.path)[1]] -= 1
        self.reply(200, "{}")

    def reply(self, status, body):
        self.send_response(status)
        self.send_header("Content-Length", str(len(body)))
        self.end_headers()
        self.wfile.write(body.encode())

    def log_message(self, *_):
        pass


server = http.server.ThreadingHTTPServer(("127.0.0.1", int(sys.argv[1])), Airlines)
threading.Thread(target=server.serve_forever, daemon=True).start()
threading.Event().wait(600)
