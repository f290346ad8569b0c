#!/usr/bin/env python3
"""The largest lines and batch, many connections, and updates that race with each other and with reloads."""
import concurrent.futures
import os
import pathlib
import signal
import time

from harness import MIB, Client, daemon, report, request_line, service


def largest_lines():
    client, direct = Client(), Client("new.sock")
    start, end = '{"op":"create","key":"long","record":{"nimi":"A ', '"}}'
    name = "x" * (MIB - len(start + end))
    assert client.ask_line(start + name + "x" + end)["error"] == "bad_request"
    assert client.ask_line(start + name + end)["record"] == {"nimi": "A " + name}
    assert client.ask("create", record={"nimi": " " * (MIB - 100)})["field"] == "nimi"
    assert client.ask("create", record={f"f{i}": 0 for i in range(70_000)})["field"] == "f0"
    deep = '{"op":"create","key":"k","record":{"olek":' + "[" * 500_000 + "]" * 500_000 + "}}"
    assert client.ask_line(deep)["field"] == "olek"

    # This is just under the 4 MiB that the service may reply with.
    hidden = {f"f{i}": i for i in range(250_000)}
    direct.ask("create", "wide", version=3, record=hidden)
    assert client.ask("update", "wide", record={"olek": "A"})["record"] == {"olek": "A"}
    assert direct.ask("get", "wide", version=3)["record"] == {**hidden, "status": "active"}


def largest_batch():
    """All 16 MiB are sent before any reply is read. They're in version 2, to be counted apart."""
    count = 16 * 1024
    lines = [request_line("create", f"b{i}", version=2, record={"email": i}).ljust(1023) for i in range(count)]
    assert [reply["record"]["email"] for reply in Client().ask_batch(lines)] == list(range(count))


def many_connections():
    clients = [Client() for _ in range(500)]
    for client in clients:
        client.send(request_line("get", "nobody"))
    assert all(client.receive()["error"] == "not_found" for client in clients)


def races(process):
    """A new client counts in a field that old ones can't see, so a lost write shows in the total."""
    Client("new.sock").ask("create", "raced", version=3, record={"email": 0})
    deadline = time.monotonic() + 3

    def count():
        direct, total = Client("new.sock"), 0
        while time.monotonic() < deadline:
            seen = direct.ask("get", "raced", version=3)
            assert seen["record"]["email"] == total
            record = {**seen["record"], "email": total + 1}
            total += direct.ask("update", "raced", version=3, revision=seen["revision"], record=record)["ok"]
            time.sleep(0.002)
        return total

    def update():
        client, asked, made = Client(), 0, 0
        while time.monotonic() < deadline:
            reply = client.ask("update", "raced", version=1, record={"olek": "A"})
            assert reply.get("record") == {"olek": "A"} or reply["error"] == "conflict", reply
            asked += 1
            made += reply["ok"]
        return asked, made

    def reload():
        # Under a mix of these two, a client that sent A would be told L.
        first = pathlib.Path("rules.json").read_text()
        second = first.replace('["A", "active"], ["L", "closed"]', '["L", "active"], ["A", "closed"]')
        direct, statuses = Client("new.sock"), set()
        while time.monotonic() < deadline:
            first, second = second, first
            pathlib.Path("next.json").write_text(first)
            os.rename("next.json", "rules.json")
            process.send_signal(signal.SIGHUP)
            time.sleep(0.05)
            statuses.add(direct.ask("get", "raced", version=3)["record"].get("status"))
        return {"active", "closed"} <= statuses

    with concurrent.futures.ThreadPoolExecutor(10) as pool:
        jobs = [pool.submit(job) for job in [count, reload] + [update] * 8]
        total, did_reload, *updates = [job.result() for job in jobs]
    asked, made = map(sum, zip(*updates))
    assert total > 0 and did_reload and made > 0
    assert Client("new.sock").ask("get", "raced", version=3)["record"]["email"] == total
    return asked, made


with service(), daemon() as process:
    largest_lines()
    largest_batch()
    many_connections()
    asked, made = races(process)
    process.terminate()
    assert process.wait(20) == 0

    # Besides the races, there were five large requests, of which three were refused, and 500 gets.
    counts = " ".join(report().split())
    assert f"Version 1 (old): {asked + 505:,} requests, 3 refused" in counts, counts
    assert f" olek {asked + 2} {made + 1} 1 " in counts, counts
    assert "Version 2 (old): 16,384 requests, 0 refused" in counts, counts
    assert counts.endswith("Bad lines and unknown versions: 1"), counts
