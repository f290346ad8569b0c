#!/usr/bin/env python3
"""Turns on real sockets: the longest write cut off as it's sent, and many writes to one key."""
import concurrent.futures
import json
import time

from harness import MIB, Client, accepted, daemon, listening, request_line, service

pool = concurrent.futures.ThreadPoolExecutor()


def cut_off_write():
    """The service is too slow to read it. It then sees the end of its input, and hangs up."""
    key = "k" * (MIB - 100)
    with listening() as listener:
        client = Client()
        assert client.ask("create", key, record={})["error"] == "outcome_unknown"
        reply = pool.submit(client.ask, "delete", key)
        with accepted(listener) as (peer, lines):
            peer.settimeout(3)
            assert not lines.readline().endswith(b"\n")
            time.sleep(0.5)
            listener.setblocking(False)
            try:
                listener.accept()
                assert False, "the delete didn't wait for its turn"
            except BlockingIOError:
                listener.settimeout(30)
        with accepted(listener) as (peer, lines):
            assert json.loads(lines.readline())["op"] == "delete"
            peer.sendall(b'{"ok":true,"version":3}\n')
        assert reply.result()["ok"]


def many_writes():
    """None conflicts with another, and the last to get ok is the one that stays."""
    with service():
        Client().ask("create", record={})
        clients = [Client() for _ in range(500)]
        for at, client in enumerate(clients):
            client.send(request_line("update", record={"nimi": f"Mari {at}"}))
        replies = [client.receive() for client in clients]
        assert sorted(reply["revision"] for reply in replies) == list(range(2, 502))
        assert Client().ask("get") == max(replies, key=lambda reply: reply["revision"])


with daemon(log=open("log", "w")):
    cut_off_write()
    many_writes()
