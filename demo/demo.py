"""Plays three services and a client against a running relay, and then prints the report.

usage: TOKENS=... python3 demo/demo.py CLIENT_PORT CONTROL_PORT
"""
import json
import os
import socket
import sys
import threading
import time
import uuid

client_port, control_port = map(int, sys.argv[1:])
tokens = dict(pair.split(":", 1) for pair in os.environ["TOKENS"].split(","))


def old_shop(endpoint, body):
    if endpoint == "pay":
        return {"paid": body}
    count = int(body)
    items = [{"sku": f"A{i}", "cents": 250 * i + 99} for i in range(count)]
    return {"trace": str(uuid.uuid4()), "items": items, "coupon": None}


def new_shop(endpoint, body):
    """The rewrite has two bugs: it leaves out nulls, and it rounds prices over five dollars."""
    cart = old_shop(endpoint, body)
    del cart["coupon"]
    for item in cart["items"]:
        if item["cents"] > 500:
            item["cents"] = round(item["cents"], -2)
    return cart


def connect(port):
    stream = socket.create_connection(("127.0.0.1", port)).makefile("rw", newline="\n")

    def ask(line):
        print(line, file=stream, flush=True)
        return stream.readline().rstrip("\n")

    return stream, ask


def log_in(role):
    stream, ask = connect(control_port)
    reply = ask(f"login {tokens[role]}")
    if reply != f"ok {role}":
        sys.exit(f"the {role} was told: {reply}")
    return stream, ask


def serve(stream, shop):
    for line in iter(stream.readline, ""):
        _, number, endpoint, body = line.rstrip("\n").split(" ", 3)
        print("answer", number, json.dumps(shop(endpoint, body)), file=stream, flush=True)


for role, shop in [("primary", old_shop), ("secondary", old_shop), ("candidate", new_shop)]:
    threading.Thread(target=serve, args=(log_in(role)[0], shop), daemon=True).start()

_, ask = connect(client_port)
for request in ["read cart 1", "read cart 2", "read cart 3", "read cart 4", "write pay 1896"]:
    print(f"{request} -> {ask(request)[:70]}")

time.sleep(0.5)  # The client didn't wait for the shadows, so they may still be answering.
stream, ask = log_in("operator")
for _ in range(int(ask("report").split()[1])):
    print(stream.readline(), end="")
