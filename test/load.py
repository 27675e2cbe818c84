#!/usr/bin/env python3
"""Runs the built relay on real sockets, with many clients, the largest lines and bad shadows."""
import contextlib
import fcntl
import json
import socket
import statistics
import termios
import threading
import time
from collections import Counter
from concurrent.futures import ThreadPoolExecutor

from harness import MAX_LINE, ROLES, Peer, read_report, run, run_clients, settled_report, start_service


def many_clients():
    def answer(name, at):
        return lambda body: b'{"id":%s,"name":"%s","at":%d}' % (body, name, at)

    start_service("primary", answer(b"Ann", 1))
    shadows = [start_service("secondary", answer(b"Ann", 2)),
               start_service("candidate", answer(b"ann", 3))]

    def client(peer, number):
        for i in range(100):
            body, mark = b"%d" % (number * 100 + i), b"write" if i % 10 == 0 else b"read"
            assert peer.ask(b"%s user %s" % (mark, body)) == b"ok " + answer(b"Ann", 1)(body)

    run_clients(100, client)
    report = settled_report()
    assert shadows == [{b"read"}, {b"read"}]
    assert (report["writes"], report["compared"]) == (1000, 9000)
    assert [(row["field"], row["count"]) for row in report["difference"]] == [("$.name", 9000)]
    assert [(row["field"], row["count"]) for row in report["noise"]] == [("$.at", 9000)]


def largest_answers():
    """Each shape fills a line with as many fields as fit, and the candidate gets them all wrong."""
    room = MAX_LINE - len(b"answer 1 ")

    def items(size, digit):
        return b"[" + b",".join([digit] * ((size - 1) // 2)) + b"]"

    def answers(digit):
        members = b",".join(b'"%05d":%s' % (i, digit) for i in range(100_000))
        shapes = {
            b"list": items(room, digit),
            b"deep": b"[" * 99 + items(room - 198, digit) + b"]" * 99,
            b"long": b'{"' + b"n" * 500_000 + b'":' + items(room - 500_005, digit) + b"}",
            b"wide": b"{" + members + b"}",
        }
        return {name: text.ljust(room) for name, text in shapes.items()}

    old, new = answers(b"0"), answers(b"1")
    for role, table in [("primary", old), ("secondary", old), ("candidate", new)]:
        start_service(role, lambda body, table=table: table[body.strip()])

    client = Peer()
    for name in old:
        assert client.ask(b"read %s %s" % (name, name.ljust(MAX_LINE - 10))) == b"ok " + old[name]

    report = settled_report()
    assert (report["differed"], report["partly_listed"], len(report["difference"])) == (4, 1, 1003)
    assert all(len(json.dumps(row)) < 1000 for row in report["difference"])


def slow_comparison():
    """A request is still pending while its answers are being compared, and so is a quick one that
    waits behind it."""
    answer = b"[" + b",".join([b"1"] * 524_001) + b"]"
    for role in ROLES[:3]:
        start_service(role, lambda body: body or answer)

    client = Peer()
    assert client.ask(b"read ones ") == b"ok " + answer
    time.sleep(0.1)
    assert client.ask(b"read one 1") == b"ok 1"
    assert settled_report()["compared"] == 2


def reset_while_comparing():
    """Neither the request that's being compared nor those behind it reach the new report."""
    def answer(digit):
        return lambda body: body or b"[" + b",".join([digit] * 524_001) + b"]"

    for role, digit in zip(ROLES, [b"1", b"1", b"2"]):
        start_service(role, answer(digit))

    client, operator = Peer(), Peer("operator")
    for _ in range(3):
        assert client.ask(b"read before ").startswith(b"ok [1,")
    assert operator.ask(b"reset") == b"ok"
    assert client.ask(b"read after 1") == b"ok 1"
    while (report := read_report(cleared=range(4)))["pending"] > 0:
        time.sleep(0.1)
    assert (report["compared"], report["difference"]) == (1, []), report


def stuck_shadows():
    """Shadows that read nothing use up the room for copies, and clients don't notice."""
    start_service("primary", lambda body: body)
    stuck = [Peer("secondary"), Peer("candidate")]

    def client(peer, number):
        body = b"%d" % number + b"x" * 1_000_000
        for _ in range(10):
            assert peer.ask(b"read echo " + body) == b"ok " + body

    run_clients(20, client)
    report = read_report()
    assert report["connected"] == ROLES[:3] and report["not_copied"] > 0
    assert report["copied"] + report["not_copied"] == 200 and report["pending"] <= 67
    del stuck


def primary_hangs_up():
    """The primary answers all that it has read and hangs up, while more requests are on their way
    to it. The relay is still reading the answers when it finds that it can't write."""
    answer = b"x" * 200_000
    early, late = [Peer() for _ in range(20)], [Peer() for _ in range(20)]
    for _ in range(20):
        primary = Peer("primary")
        for client in early:
            client.socket.sendall(b"write pay early\n")
        numbers = [primary.input.readline().split()[1] for _ in early]
        late[0].socket.sendall(b"write pay late\n")
        primary.socket.recv(1, socket.MSG_PEEK)  # Leaving this unread makes the close a reset.
        primary.socket.sendall(b"".join(b"answer %s %s\n" % (n, answer) for n in numbers))
        while any(fcntl.ioctl(primary.socket, termios.TIOCOUTQ, bytes(4))):
            pass  # Not all of it has reached the relay's socket yet.
        primary.hang_up()
        for client in late[1:]:
            client.socket.sendall(b"write pay late\n")

        replies = [client.input.readline()[:-1] for client in early]
        assert replies == [b"ok " + answer] * 20, f"{replies.count(b'error lost')} answers were lost"
        assert {client.input.readline() for client in late} <= {b"error lost\n", b"error unavailable\n"}


def median_delay(client, mark):
    """In seconds. It's the best of several rounds, since the machine may be busy for a while."""
    def delay():
        started = time.perf_counter()
        assert client.ask(mark + b" echo 1") == b"ok 1"
        return time.perf_counter() - started

    return min(statistics.median(delay() for _ in range(200)) for _ in range(5))


def flood(mark, first, again):
    """A shadow sends without a pause. Unchecked, that adds 1 to 3 ms to every client's request.
    It's still sending when the relay is told to stop."""
    for role in ROLES[:2]:
        start_service(role, lambda body: body)
    shadow, client = Peer("candidate"), Peer()
    quiet = median_delay(client, mark)

    def send():
        with contextlib.suppress(OSError):
            shadow.socket.sendall(first)
            while True:
                shadow.socket.sendall(again)

    threading.Thread(target=send, daemon=True).start()
    time.sleep(0.5)
    flooded = median_delay(client, mark)
    assert flooded < 2 * quiet + 0.0004, f"{quiet * 1000:.2f} ms became {flooded * 1000:.2f} ms"
    assert read_report()["connected"] == ROLES[:3]


def flood_of_short_lines():
    flood(b"read", b"", b"answer 999999 x\n" * 4096)


# These clients write, since each copied read would entitle the shadow to one of its long lines.
def flood_of_long_lines():
    flood(b"write", b"", b"answer 999999 %s\n" % (b"x" * 1_000_000))


def flood_of_overlong_lines():
    flood(b"write", b"", b"answer 999999 %s\n" % (b"x" * MAX_LINE))


def endless_line():
    flood(b"read", b"answer 999999 ", b"x" * MAX_LINE)


def full_report():
    wide = json.dumps({f"{i:04}" + "n" * 190: "v" * 100 for i in range(1000)}).encode()
    start_service("primary", lambda _: b'{"noisy":%s}' % wide)
    start_service("secondary", lambda _: b'{"noisy":{}}')
    start_service("candidate", lambda _: b'{"noisy":{},%s' % wide[1:])
    client = Peer()
    for i in range(12):
        assert client.ask(b"read endpoint-%d " % i).startswith(b"ok ")

    report = settled_report()
    assert (len(report["difference"]), len(report["noise"])) == (10_000, 10_000)
    assert report["partly_listed"] == 2


def much_noise():
    """A noisy field that comes after thousands of others is still listed, or counted in its row."""
    def answer(value):
        return lambda body: json.dumps(
            {"seen": {f"u{i}": value for i in range(int(body))}, "total": value}).encode()

    for value, role in enumerate(ROLES[:3], 1):
        start_service(role, answer(value))
    client = Peer()
    for members, rows, count in [(1000, 1001, 1), (20_000, 10_000, 2)]:
        assert client.ask(b"read e %d" % members).startswith(b"ok ")
        report = settled_report()
        noise = {row["field"]: row["count"] for row in report["noise"]}
        found = (len(noise), noise.get("$.total"), report["differed"])
        assert found == (rows, count, 0), found


def most_noise():
    """The old copies fill their lines with members that the other lacks, all with names of 200 bytes or
    so. The one real difference is still found."""
    letters = [chr(code) for code in range(32, 127) if chr(code) not in '"\\']
    names = [a + b for a in letters for b in letters][:3670]

    def answer(members, n):
        text = json.dumps({"p" * 183: {name: dict.fromkeys(members, 0) for name in names}, "n": n},
                          separators=(",", ":"))
        return text.encode()

    report = play_under([], [(answer(letters[:46], 1), answer(letters[46:92], 1), answer([], 2))])
    assert [row["field"] for row in report["difference"]] == ["$.n"]
    assert [row["count"] for row in report["noise"]] == [1] * 10_000


def counts(report):
    return [report[name] for name in ["compared", "differed", "partly_listed", "unchecked", "unanswered"]]


def unchecked_after_full_noise():
    """Another endpoint has filled the noise rows before the unchecked requests come."""
    answers = {}
    for i, role in enumerate(ROLES[:3]):
        start_service(role, lambda body, i=i: answers[body][i])
    client = Peer()

    def read(endpoint, number, *texts):
        answers[b"%d" % number] = texts
        assert client.ask(b"read %s %d" % (endpoint, number)) == b"ok " + texts[0]

    for n in range(1, 5001):
        read(b"feed", n, b'{"a%d":1}' % n, b'{"b%d":1}' % n, b"{}")
    assert len(settled_report()["noise"]) == 10_000

    for n in range(5):
        read(b"clock", n, b"at 1", b"at 2", None)
    read(b"user", 7, *[b'{"t":%d,"name":"Ren\xe9","cents":%d}' % each for each in [(1, 5), (2, 5), (3, 6)]])

    report = settled_report()
    assert counts(report) == [5006, 0, 0, 6, 5]
    assert report["unchecked_rows"] == [
        {"endpoint": "clock", "answered": False, "count": 5, "request": "0"},
        {"endpoint": "user", "answered": True, "count": 1, "request": "7"}]
    assert {row["endpoint"] for row in report["noise"]} == {"feed"}


def too_many_unchecked():
    """The endpoints and the bodies make each row as long as it can be."""
    for role, text in zip(ROLES, [b"1", b"2", b"3"]):
        start_service(role, lambda _, text=text: text)
    client = Peer()
    for i in range(10_001):
        assert client.ask(b"read %s %s" % ((b"%d" % i).ljust(128, b'"'), b"\x01" * 81)) == b"ok 1"

    report = settled_report()
    assert counts(report) == [10_001, 0, 0, 10_001, 0]
    assert len(report["unchecked_rows"]) == 10_000


def play_under(rules, requests):
    """Each request is given as its three answers. Returns the report."""
    for i, role in enumerate(ROLES[:3]):
        start_service(role, lambda body, i=i: requests[int(body) - 1][i])
    client, operator = Peer(), Peer("operator")
    for rule in rules:
        assert operator.ask(b"rule e " + rule) == b"ok"
    for number, answers in enumerate(requests, 1):
        assert client.ask(b"read e %d" % number) == b"ok " + answers[0]
    return settled_report()


def map_of_ids():
    old, new = b'{"by id":{"u%d":{"cents":5,"t":1}}}', b'{"by id":{"u%d":{"cents":6,"t":2}}}'
    report = play_under(
        [b'map $["by id"]', b'ignore $["by id"].*.t'],
        [(old % n, old % n, new % n) for n in range(1, 2001)]
        + [[b'{"by id":{"%s":1}}' % name for name in [b"a", b"b", b"c"]]])
    assert counts(report) + [report["excused"]] == [2001, 2000, 0, 0, 0, 1]
    assert [(row["field"], row["kind"], row["count"], row["example"]["at"]) for row in report["difference"]] == [
        ('$["by id"].*.cents', "wrong_value", 2000, '$["by id"].u1.cents')]
    assert [(row["field"], row["count"]) for row in report["noise"]] == [('$["by id"].*', 1)]
    assert [row["used"] for row in report["rule"]] == [2001, 2000]


def list_of(numbers):
    return json.dumps(list(numbers), separators=(",", ":")).encode()


def reversed_list():
    old, started = list_of(range(1, 100_001)), time.monotonic()
    report = play_under([b"unordered $"], [(old, old, list_of(range(100_000, 0, -1)))])
    assert counts(report) + [report["excused"]] == [1, 0, 0, 0, 0, 1]
    assert time.monotonic() - started < 10


def largest_under_rules():
    """The most repeats, the most keys, the longest number and the longest exponent."""
    pairs = [(list_of([0] * 524_000), list_of([1] * 524_000)),
             (list_of(range(160_000)), list_of(range(-140_000, 0))),
             (b"1e1000000", b"9" * 1_000_000), (b"1e" + b"9" * 1_000_000, b"1")]
    report = play_under(
        [b"unordered $", b"within 1 $.n"],
        [[text if text[:1] == b"[" else b'{"n":%s}' % text for text in (old, old, new)] for old, new in pairs])
    assert counts(report) + [report["excused"]] == [4, 3, 0, 0, 0, 1], counts(report)


def little_memory():
    """A crowd of large requests, with answers too costly to compare, doesn't cost the primary."""
    answer = b"[" + b",".join([b'{"":[0]}'] * 116_000) + b"]"
    crowd = [Peer() for _ in range(100)]
    replies = [peer.ask(b"read early ") for peer in crowd]
    assert set(replies) == {b"error unavailable", b"error full"}

    # The services can still dial in, though the clients have taken every slot.
    for role in ROLES[:3]:
        start_service(role, lambda _: answer)

    def client(peer):
        for _ in range(10):
            assert peer.ask(b"read big " + b"x" * 1_000_000) == b"ok " + answer

    admitted = [peer for peer, reply in zip(crowd, replies) if reply == b"error unavailable"]
    with ThreadPoolExecutor(len(admitted)) as pool:
        list(pool.map(client, admitted))
    report = settled_report()
    assert report["connected"] == ROLES[:3] and report["abandoned"] > 0


def replace_primary(primary):
    primary.hang_up()
    return Peer("primary")


def largest_carried_over():
    """Every client that there's room for waits on the largest line while the primary is replaced."""
    crowd = [Peer() for _ in range(100)]
    clients = [peer for peer in crowd if peer.ask(b"read early ") == b"error unavailable"]
    bodies = [(b"%d" % i).ljust(MAX_LINE - len(b"read mirror "), b"x") for i in range(len(clients))]
    for role in ROLES[1:3]:
        start_service(role, lambda _: b"1")

    primary, lines = Peer("primary"), []
    for client, body in zip(clients, bodies):
        client.socket.sendall(b"read mirror %s\n" % body)
        lines.append(primary.input.readline())

    primary = replace_primary(primary)
    assert [primary.input.readline() for _ in clients] == lines
    for line in lines:
        _, number, _, rest = line.split(b" ", 3)
        primary.socket.sendall(b"answer %s %s" % (number, rest))
    for client, body in zip(clients, bodies):
        assert client.input.readline() == b"ok %s\n" % body
    report = settled_report()
    assert report["copied"] + report["not_copied"] == len(clients)


def primary_keeps_restarting():
    """Each primary reads up to 100 requests, answers most of them and hangs up, while the clients go on."""
    for role in ROLES[1:3]:
        start_service(role, lambda body: body)
    times_sent, replies, done = Counter(), {}, threading.Event()

    def primaries():
        primary = Peer("primary")
        while not done.is_set():
            primary.socket.settimeout(0.02)  # The clients that are left may all be waiting.
            with contextlib.suppress(TimeoutError):
                for i, line in zip(range(100), primary.input):
                    mark, number, _, body = line.split()
                    times_sent[mark, body] += 1
                    if i % 10:
                        primary.socket.sendall(b"answer %s %s\n" % (number, body))
            primary = replace_primary(primary)

    def client(peer, number):
        for i in range(100):
            body, mark = b"%d" % (number * 100 + i), b"write" if i % 3 == 0 else b"read"
            while (reply := peer.ask(b"%s echo %s" % (mark, body))) == b"error unavailable":
                assert thread.is_alive()
                time.sleep(0.005)
            assert reply in (b"ok " + body, b"error lost")
            replies[mark, body] = reply

    thread = threading.Thread(target=primaries, daemon=True)
    thread.start()
    run_clients(20, client)
    done.set()
    thread.join()
    assert max(times for (mark, _), times in times_sent.items() if mark == b"write") == 1
    assert max(times for (mark, _), times in times_sent.items() if mark == b"read") == 2
    reads = [reply for (mark, _), reply in replies.items() if mark == b"read"]
    report = settled_report()
    assert (report["writes"], report["copied"]) == (2000 - len(reads), len(reads))
    assert counts(report) == [len(reads) - reads.count(b"error lost"), 0, 0, 0, 0]


for scene in [many_clients, largest_answers, slow_comparison, stuck_shadows, full_report,
              flood_of_short_lines, flood_of_long_lines, flood_of_overlong_lines, endless_line,
              primary_hangs_up, reset_while_comparing, too_many_unchecked, map_of_ids, reversed_list,
              largest_under_rules, much_noise, most_noise]:
    run(scene)
run(little_memory, memory="200M")
run(unchecked_after_full_noise, timeout="5s")  # Only it waits out a silence.
run(largest_carried_over, "--resend", memory="200M")
run(primary_keeps_restarting, "--resend")
