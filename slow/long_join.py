#!/usr/bin/env python3
"""A request that computes for longer than the server library's default allows is still answered.

Run it in an empty folder, with the built program's path in PROGRAM.
"""
import json
import pathlib
import sys

sys.path.append(str(pathlib.Path(__file__).resolve().parent.parent / "test"))
from harness import Client, daemon, service

# A record of a few kilobytes is one value of 100 MB in version 1.
parts, separator = [f"f{i}" for i in range(1000)], "-" * 100_000 + "|"
step = {"step": "split", "field": "a", "into": parts, "separator": separator}
rules = pathlib.Path("long.json")
rules.write_text(json.dumps({"version": 1, "fields": ["a"], "upgrades": [{"version": 2, "steps": [step]}]}))

with service(2), daemon(rules=rules):
    client = Client()
    client.socket.settimeout(600)
    assert client.ask("create", version=2, record=dict.fromkeys(parts, ""))["ok"]
    assert client.ask("get")["record"] == {"a": separator * 999}
    assert client.ask("update", record={})["record"] == {}
