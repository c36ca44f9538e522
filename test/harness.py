"""What the scripts share. This has no #! line, so it isn't run as one of them."""
import http.server
import json
import os
import threading

PROGRAM = os.environ["PROGRAM"]


def write_lines(path, lines):
    with open(path, "w") as file:
        file.writelines(f"{line}\n" for line in lines)


def write_marks(path, titles):
    """Writes a list of marks, which all belong to Owner."""
    write_lines(path, ["mark,owner", *(f"{title},Owner" for title in titles)])


class Lookup(http.server.BaseHTTPRequestHandler):
    """One connection to the lookup service."""

    def do_POST(self):
        self.names = json.loads(self.rfile.read(int(self.headers["content-length"])))["names"]
        self.server.answer(self)

    def reply(self, holder, status=200, headers=(), is_cut_off=False):
        """Says that each name is in use, and held by holder(name)."""
        records = {name: {"holder": holder(name), "in_use": True} for name in self.names}
        body = json.dumps({"records": records}).encode()
        self.send_response(status)
        for header in [*headers, ("content-length", len(body))]:
            self.send_header(*header)
        self.end_headers()
        self.wfile.write(body[:-1] if is_cut_off else body)

    def log_message(self, *_):
        pass


class KeptLookup(Lookup):
    protocol_version = "HTTP/1.1"


def start_service(answer, keeps_connections=False):
    """Starts a real lookup service on the loopback address, which passes each Lookup to `answer`.
    Returns the environment in which the program asks it."""
    handler = KeptLookup if keeps_connections else Lookup
    server = http.server.ThreadingHTTPServer(("127.0.0.1", 0), handler)
    server.answer = answer
    threading.Thread(target=server.serve_forever, daemon=True).start()
    return {**os.environ, "LOOKUP_URL": f"http://127.0.0.1:{server.server_port}"}
