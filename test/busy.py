#!/usr/bin/env python3
"""A service whose listen queue is full, which only a real kernel has."""
import concurrent.futures
import contextlib
import json
import random
import socket
import threading
import time

from harness import Client, accepted, daemon, listening, request_line

OK = b'{"ok":true,"version":3,"revision":1,"record":{}}\n'


@contextlib.contextmanager
def busy_service(queue, before_reply):
    """It takes one connection at a time, and calls `before_reply` with each request."""
    def serve():
        with contextlib.suppress(OSError):
            while True:
                with accepted(listener) as (peer, lines):
                    before_reply(json.loads(lines.readline()))
                    with contextlib.suppress(BrokenPipeError):
                        peer.sendall(OK)

    with listening(queue, timeout=None) as listener:
        threading.Thread(target=serve, daemon=True).start()
        yield
        listener.shutdown(socket.SHUT_RDWR)


def twenty_scripts():
    def script(number):
        return [Client().ask("create", f"{number}-{i}", record={}).get("error") for i in range(50)]

    with daemon(), busy_service(5, lambda _: time.sleep(0.02)):
        with concurrent.futures.ThreadPoolExecutor(20) as pool:
            errors = [error for replies in pool.map(script, range(20)) for error in replies if error]
    assert not errors, errors


def in_order(seed, queue, pause, *options):
    """Requests pile up while the service pauses, and have to reach it in the order that they came."""
    ops = random.Random(seed).choices(["get", "create", "update", "delete"], k=30)
    seen, resumed = [], threading.Event()

    def before_reply(request):
        resumed.wait()
        seen.append((int(request["key"]), request["op"]))
        time.sleep(0.02)

    with daemon(*options, log=open("log", "w")), busy_service(queue, before_reply):
        other, *clients = [Client() for _ in range(len(ops) + 1)]
        for client in clients:
            client.ask_line("nonsense")
        for at, (client, op) in enumerate(zip(clients, ops)):
            record = {"record": {}} if op in ["create", "update"] else {}
            client.send(request_line(op, str(at), **record))
            other.ask_line("nonsense")  # By this reply, the daemon has started on that request.
            if at == len(ops) // 2:
                time.sleep(pause / 2)
        time.sleep(pause / 2)
        resumed.set()
        replies = [client.receive() for client in clients]

    # Those that the service had taken, or had in its queue, time out if it pauses for too long.
    assert all(reply["ok"] for reply in replies[queue + 2 if pause > 5 else 0:]), (seed, replies)

    # One later request may begin to connect while the first half are pausing before their next try.
    order = [at for at, op in seen if op != "update"]
    assert sorted(order) == list(range(len(ops))), (seed, seen)
    for place, at in enumerate(order):
        assert sum(each > at for each in order[:place]) <= (1 if pause > 5 else 0), (seed, at, seen)

    # An update's write only follows what was in the queue, or about to be, when its read ended.
    for place, (at, op) in enumerate(seen):
        if op == "update":
            later = [each for each, _ in seen[seen.index((at, "get")):place] if each > at]
            assert len(later) <= queue + 4, (seed, at, seen)


for seed, queue in enumerate([0, 1, 5]):
    in_order(seed, queue, 0.5)
in_order(3, 1, 6, "--retry-for", "3")
twenty_scripts()
