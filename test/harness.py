"""What the scripts share: starting the built relay, and playing its clients and services."""
import contextlib
import json
import os
import socket
import subprocess
import threading
import time
from concurrent.futures import ThreadPoolExecutor

PORT = int(os.environ["PORT"])
ROLES = ["primary", "secondary", "candidate", "operator"]
MAX_LINE = 1 << 20


def token(role):
    return f"{role}-0123456789abcdef"


class Peer:
    def __init__(self, role=None, is_narrow=False, logs_in=True):
        self.socket = socket.socket()
        if is_narrow:
            self.socket.setsockopt(socket.SOL_SOCKET, socket.SO_RCVBUF, 64 << 10)
        self.socket.settimeout(60)
        self.socket.connect(("127.0.0.1", PORT + 1 if role else PORT))
        self.socket.setsockopt(socket.IPPROTO_TCP, socket.TCP_NODELAY, 1)
        self.input = self.socket.makefile("rb")
        if role and logs_in:
            reply = self.ask(f"login {token(role)}".encode())
            assert reply == f"ok {role}".encode(), reply

    def ask(self, line):
        self.socket.sendall(line + b"\n")
        return self.input.readline()[:-1]

    def hang_up(self):
        self.input.close()
        self.socket.close()


def start_service(role, answer):
    """Answers one request at a time, and reads nothing while it writes. Returns the marks it saw.
    It stays silent where `answer` returns None."""
    peer, marks = Peer(role), set()

    def serve():
        with contextlib.suppress(OSError):
            for line in peer.input:
                mark, number, _, body = line[:-1].split(b" ", 3)
                marks.add(mark)
                if (text := answer(body)) is not None:
                    peer.socket.sendall(b"answer %s %s\n" % (number, text))

    threading.Thread(target=serve, daemon=True).start()
    return marks


def read_report(cleared=(0,)):
    """`cleared` has the numbers of comparisons that a reset may have cleared."""
    operator, report = Peer("operator"), {"difference": [], "unchecked_rows": [], "noise": [], "rule": []}
    for _ in range(int(operator.ask(b"report").split()[1])):
        kind, row = operator.input.readline().decode().split(" ", 1)
        if kind in ("relay", "comparisons"):
            report.update(json.loads(row))
        else:  # A count is named `unchecked` too.
            report["unchecked_rows" if kind == "unchecked" else kind].append(json.loads(row))
    assert report["copied"] - report["compared"] - report["abandoned"] - report["pending"] in cleared
    return report


def settled_report(cleared=(0,)):
    """Waits as an operator would, until nothing is pending."""
    deadline = time.monotonic() + 60
    while True:
        report = read_report(cleared)
        if report["pending"] == 0:
            return report
        assert time.monotonic() < deadline, "the comparisons never finished"
        time.sleep(0.1)


def run_clients(count, client):
    with ThreadPoolExecutor(count) as pool:
        list(pool.map(lambda number: client(Peer(), number), range(count)))


def run(scene, *flags, args=(), memory="2G", timeout="60s"):
    """Plays a scene against a fresh relay."""
    tokens = ",".join(f"{role}:{token(role)}" for role in ROLES)
    relay = subprocess.Popen(
        [os.environ["PROGRAM"], "--listen", f"127.0.0.1:{PORT}", "--control", f"127.0.0.1:{PORT + 1}",
         "--timeout", timeout, *flags],
        env={**os.environ, "TOKENS": tokens, "STET_MEMORY": memory}, stdout=subprocess.PIPE)
    try:
        for _ in range(2):
            assert relay.stdout.readline().startswith(b"listening"), "the relay didn't start"
        started = time.monotonic()
        scene(*args)
        print(scene.__name__, *args, f"took {time.monotonic() - started:.1f} s", flush=True)
        relay.terminate()
        assert relay.wait(7) == 0, "the relay didn't stop cleanly"
    finally:
        relay.kill()
        relay.wait()
