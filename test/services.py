#!/usr/bin/env python3
"""Runs the built relay on real sockets, with services that fall behind or hang up."""
import select
import time

from harness import ROLES, Peer, read_report, run, settled_report, start_service, token

BIG_READ = b"read e " + b"x" * 1_000_000
LONG_ANSWER = b"x" * 1000


def read_lines(service, count):
    return [service.input.readline() for _ in range(count)]


def has_input(service, seconds=1):
    """This doesn't just read, since a read that timed out would leave `input` unusable."""
    service.socket.setblocking(False)
    buffered = service.input.peek(1)
    service.socket.settimeout(60)
    return buffered or select.select([service.socket], [], [], seconds)[0]


def read_the_rest(service):
    """Returns all the lines that come before a second of silence."""
    lines = []
    while has_input(service) and (line := service.input.readline()):
        lines.append(line)
    return lines


def answer(service, line):
    service.socket.sendall(b"answer %s 1\n" % line.split(b" ", 2)[1])


def burst_for_a_slow_shadow(role, ending):
    """The shadow gets what its sockets held of a burst that has ended, and then the next read."""
    for other in ROLES[:3]:
        if other != role:
            start_service(other, lambda _: b"1")
    shadow, client, operator = Peer(role, is_narrow=True), Peer(), Peer("operator")
    for _ in range(40):
        assert client.ask(BIG_READ) == b"ok 1"
    read_lines(shadow, 10)
    if ending == "timeout":
        settled_report()
    else:
        assert read_report()["pending"] == 40
    assert operator.ask(b"reset") == b"ok"
    stale = len(read_the_rest(shadow))
    assert stale <= 6, f"the {role} was sent {stale} requests that had ended"

    assert client.ask(b"read e y") == b"ok 1"
    line = shadow.input.readline()
    assert line == b"read 41 e y\n"
    answer(shadow, line)
    report = settled_report(cleared=range(41))
    assert (report["compared"], report["differed"]) == (1, 0)


def new_shadow_gets_the_unsent_requests():
    """It's sent those that the relay hadn't begun to send to the last one in its role."""
    for role in ROLES[:2]:
        start_service(role, lambda _: b"1")
    stuck, client = Peer("candidate", is_narrow=True), Peer()
    requests = [BIG_READ] * 20 + [b"read e y"]
    for request in requests:
        assert client.ask(request) == b"ok 1"
    stuck.hang_up()

    lines = read_the_rest(Peer("candidate"))
    every_line = [b"read %d %s\n" % (number, request[len(b"read "):])
                  for number, request in enumerate(requests, 1)]
    assert 0 < len(lines) < 21 and lines == every_line[-len(lines):], [line[:10] for line in lines]


def queue_a_write_behind_reads():
    """Returns the primary, which has read ten lines, and the clients. The write's is last."""
    primary, clients = Peer("primary", is_narrow=True), [Peer() for _ in range(41)]
    for client in clients[:40]:
        client.socket.sendall(BIG_READ + b"\n")
    time.sleep(0.3)
    while read_report()["not_copied"] < 40:  # A busy machine may need longer.
        time.sleep(0.05)
    clients[40].socket.sendall(b"write pay 100\n")
    time.sleep(0.1)
    read_lines(primary, 10)
    return primary, clients


def queued_write_times_out():
    primary, clients = queue_a_write_behind_reads()
    assert clients[40].input.readline() == b"error timeout\n"
    time.sleep(1)
    marks = [line.split(b" ", 1)[0] for line in read_the_rest(primary)]
    assert len(marks) <= 6 and b"write" not in marks, marks


def queued_write_is_carried_over():
    primary, clients = queue_a_write_behind_reads()
    primary.hang_up()
    time.sleep(0.3)
    primary = Peer("primary")
    lines = read_the_rest(primary)
    assert [line.split(b" ", 2)[:2] for line in lines] == (
        [[b"read", b"%d" % number] for number in range(1, 41)] + [[b"write", b"41"]])
    for line in lines:
        answer(primary, line)
    assert [client.input.readline() for client in clients] == [b"ok 1\n"] * 41


def answer_all_but(count):
    """200 clients wait for a primary, which answers all but the last `count` in one write."""
    primary, clients, answers = Peer("primary"), [Peer() for _ in range(200)], []
    for client in clients:
        client.socket.sendall(b"read e a\n")
        answers.append(b"answer %s %s\n" % (primary.input.readline().split()[1], LONG_ANSWER))
    primary.socket.sendall(b"".join(answers[:200 - count]))
    return primary, clients


def replaced_just_after_a_hang_up():
    primary, clients = answer_all_but(1)
    primary.hang_up()
    primary = Peer("primary")
    line = primary.input.readline()
    assert line == b"read 200 e a\n"
    answer(primary, line)
    assert [client.input.readline() for client in clients] == [b"ok %s\n" % LONG_ANSWER] * 199 + [b"ok 1\n"]
    assert not has_input(primary, seconds=0.05)


def rival_of_a_primary_that_stays():
    primary, clients = answer_all_but(0)
    started = time.monotonic()
    assert Peer("primary", logs_in=False).ask(b"login " + token("primary").encode()) == b"error taken"
    assert time.monotonic() - started < 3
    assert [client.input.readline() for client in clients] == [b"ok %s\n" % LONG_ANSWER] * 200
    clients[0].socket.sendall(b"read e b\n")
    assert primary.input.readline() == b"read 201 e b\n"


for shadow in ["candidate", "secondary"]:
    run(burst_for_a_slow_shadow, args=(shadow, "timeout"), timeout="2s")
    run(burst_for_a_slow_shadow, args=(shadow, "reset"), timeout="30s")
run(new_shadow_gets_the_unsent_requests)
run(queued_write_times_out, timeout="2s")
run(queued_write_is_carried_over, "--resend", timeout="10s")
for _ in range(10):
    run(replaced_just_after_a_hang_up, "--resend", timeout="10s")
run(rival_of_a_primary_that_stays, "--resend", timeout="10s")
