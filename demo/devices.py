"""A stand-in for both the moisture meter and the pusher: python3 devices.py PORT

A pot whose id begins with "damp" fails its first check. The server stops after five idle minutes.
"""
import json
import sys
from http.server import BaseHTTPRequestHandler, HTTPServer

checked = set()
latest_push = {"number": 0, "pots": []}


class Devices(BaseHTTPRequestHandler):
    def do_POST(self):
        pot = self.body()["pot"]
        is_damp = pot.startswith("damp") and pot not in checked
        checked.add(pot)
        self.answer({"pot": pot, "moisture_percent": 4.5 if is_damp else 1.2})

    def do_PUT(self):
        push = self.body()
        if push["number"] == latest_push["number"] + 1:
            latest_push.update(push)
        self.answer(latest_push)

    def body(self):
        return json.loads(self.rfile.read(int(self.headers["Content-Length"])))

    def answer(self, value):
        body = json.dumps(value).encode()
        self.send_response(200)
        self.send_header("Content-Length", str(len(body)))
        self.end_headers()
        self.wfile.write(body)

    def log_message(self, *_):
        pass


server = HTTPServer(("127.0.0.1", int(sys.argv[1])), Devices)
server.timeout = 300
server.handle_timeout = sys.exit
while True:
    server.handle_request()
