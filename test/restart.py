#!/usr/bin/env python3
"""--retry-for on real sockets: the largest batch across a restart, many waiting clients, and each way to hang up."""
import concurrent.futures
import json
import os
import socket
import time

from harness import MIB, Client, accepted, daemon, listening, report, request_line, service

pool = concurrent.futures.ThreadPoolExecutor()


def batch_across_restart():
    """The service stops just after it makes a write, with no reply, and keeps its record."""
    count, stored, written = 16 * 1024, {"revision": 1, "record": {"email": "m@example.ee"}}, []

    def serve_until(last_name):
        with listening() as listener:
            while True:
                with accepted(listener) as (peer, lines):
                    request = json.loads(lines.readline())
                    if request["op"] == "update":
                        if request["revision"] != stored["revision"]:
                            peer.sendall(b'{"ok":false,"error":"conflict"}\n')
                            continue
                        stored.update(revision=stored["revision"] + 1, record=request["record"])
                        written.append(int(request["record"]["last_name"]))
                    is_last = request["op"] == "update" and written[-1] == last_name
                    if not is_last or last_name == count - 1:
                        peer.sendall(json.dumps({"ok": True, "version": 3, **stored}).encode() + b"\n")
                    if is_last:
                        return

    def serve():
        serve_until(349)
        time.sleep(2)
        serve_until(count - 1)

    serving = pool.submit(serve)
    records = [{"nimi": f"Mari {i}"} for i in range(count)]
    lines = [request_line("update", record=record).ljust(1023) for record in records]
    assert [reply["record"] for reply in Client().ask_batch(lines)] == records
    serving.result()
    assert written == sorted([*range(count), 349]) and stored["record"]["email"] == "m@example.ee"


def many_waiting():
    os.remove("new.sock")
    clients = [Client() for _ in range(500)]
    for client in clients:
        client.send(request_line("get", "nobody"))
    assert Client().ask_line("nonsense")["error"] == "bad_request"
    time.sleep(1)
    with service():
        assert all(client.receive()["error"] == "not_found" for client in clients)


def hang_up(name_size, reads, says):
    """Returns the client's reply, and whether its create was sent again, whole."""
    name = "x" * name_size
    with listening() as listener:
        reply = pool.submit(Client().ask, "create", record={"nimi": "A " + name})
        with accepted(listener) as (peer, lines):
            peer.recv(1, socket.MSG_PEEK)
            if reads:
                lines.readline()
            peer.sendall(says)
        if says:
            return reply.result(4).get("error"), False
        with accepted(listener) as (peer, lines):
            is_whole = json.loads(lines.readline())["record"]["last_name"] == name
            peer.sendall(b'{"ok":true,"version":3}\n')
        return reply.result().get("error"), is_whole


with daemon("--retry-for", "10", log=open("log", "w")) as process:
    batch_across_restart()
    many_waiting()

    # A request that's left unread resets the connection, and a long one is cut off as it's sent.
    for name_size in [1, MIB - 100]:
        for reads in [True, False]:
            assert hang_up(name_size, reads, b"") == (None, True)
            assert hang_up(name_size, reads, b'{"ok":') == ("outcome_unknown", False)
            assert hang_up(name_size, reads, b'{"ok":false,"error":"exists"}\n') == ("exists", False)

    process.terminate()
    assert process.wait(20) == 0
    assert f"Version 1 (old): {16 * 1024 + 500 + 12:,} requests, 0 refused" in report()
