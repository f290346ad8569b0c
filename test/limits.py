#!/usr/bin/env python3
"""Rules files at the limits and past them, where only the built program shows its stack and time."""
import json
import os
import pathlib
import signal
import subprocess
import time
from unittest import mock

from harness import PROGRAM, Client, daemon, service


def write_rules(fields, *upgrades):
    """Each upgrade is a list of steps."""
    numbered = [{"version": at + 2, "steps": steps} for at, steps in enumerate(upgrades)]
    path = pathlib.Path("next.json")
    path.write_text(json.dumps({"version": 1, "fields": fields, "upgrades": numbered}))
    return path


def names(count):
    return [f"f{i}" for i in range(count)]


def remap(field, values=((1, 1),)):
    return {"step": "remap", "field": field, "values": values}


def split(field, into, separator=" "):
    return {"step": "split", "field": field, "into": into, "separator": separator}


def default(field, value):
    return {"step": "default", "field": field, "value": value}


def retire(field, value):
    return {"step": "retire", "field": field, "value": value}


def check(path):
    command = [PROGRAM, "check", "--rules", path]
    return subprocess.run(command, stdout=subprocess.DEVNULL, stderr=subprocess.PIPE, text=True, timeout=60)


def logged_reload(process, path, wanted):
    log = pathlib.Path("daemon.log")
    start = log.stat().st_size
    os.rename(path, "rules.json")
    process.send_signal(signal.SIGHUP)
    deadline = time.monotonic() + 60
    while wanted not in log.read_text()[start:]:
        assert process.poll() is None and time.monotonic() < deadline, log.read_text()[-2000:]
        time.sleep(0.05)


def past_the_limits():
    too_large = [
        ("2,000 steps", ["b"], [[default("a", 1)] + [remap("a")] * 150_000]),
        ("2,000 steps", ["a"], [[remap("a")] * 150_000]),
        ("2,000 steps", ["a"], [[remap("a")] * 2001]),
        ("500 upgrades", ["a"], [[]] * 501),
        ("500 upgrades", ["a"], [[]] * 200_000),
        ("1,000 fields", names(1001), []),
        ("1,000 fields", names(700_000), []),
        ("1,000 fields", names(1000), [[{"step": "add", "field": "a"}]]),
        ("1,000 fields", ["a"], [[split("a", names(700_000))]]),
        ("100 bytes", ["a"], [[split("a", names(1000), "-" * 1_000_000)]]),
        ("8 MiB", ["a"], [[remap("a")] * 1_000_000]),
        ("8 MiB", ["a"], [[default("b", "x" * (8 << 20))]]),
    ]
    good = write_rules(["a"], [remap("a")] * 2000)
    assert check(good).returncode == 0
    with open("daemon.log", "w") as log, service(2), daemon(rules=good, log=log) as process:
        client = Client()
        assert client.ask("create", record={"a": 1})["record"] == {"a": 1}
        for limit, fields, upgrades in too_large:
            bad = write_rules(fields, *upgrades)
            checked = check(bad)
            assert checked.returncode == 1 and limit in checked.stderr, checked.stderr[:2000]
            logged_reload(process, bad, limit)
            assert client.ask("get")["record"] == {"a": 1}
            assert client.ask("update", record={"a": 1})["record"] == {"a": 1}


def too_large_for_memory():
    """STET_MEMORY stands for a container's limit, past which the kernel would kill the daemon."""
    good = write_rules(["a"], [])
    with mock.patch.dict(os.environ, STET_MEMORY="32M"), open("daemon.log", "w") as log:
        with service(2), daemon(rules=good, log=log) as process:
            client = Client()
            logged_reload(process, write_rules(["a"], [remap("a")] * 150_000), "memory")
            status = pathlib.Path(f"/proc/{process.pid}/status").read_text()
            peak_kib = int(status.split("VmHWM:")[1].split()[0])
            assert peak_kib < 48 << 10, peak_kib
            assert client.ask("create", record={"a": 1})["record"] == {"a": 1}


def serves(fields, upgrades, *records):
    """The first record is created in version 1, and then replaced by each of the others."""
    rules = write_rules(fields, *upgrades)
    with service(len(upgrades) + 1), daemon(rules=rules):
        client = Client()
        for at, record in enumerate(records):
            assert client.ask("update" if at else "create", record=record)["record"] == record
            assert client.ask("get")["record"] == record
        assert client.ask("delete")["ok"]


def long_value_in_many_parts():
    records = [{"a": " " * 999 + letter * 1_000_000} for letter in "xy"]
    records += [{"a": " ".join([letter * 1000] * 1000)} for letter in "xy"]
    serves(["a"], [[split("a", names(1000))]], *records)


def nested_splits(goes_left):
    """Returns 999 splits of the field a, and the text before and after the part that's left in it."""
    steps, before, after = [], "", ""
    for at, name in enumerate(names(999)):
        separator = f"<{at}>"
        if goes_left(at):
            steps.append(split("a", ["a", name], separator))
            after = separator + after
        else:
            steps.append(split("a", [name, "a"], separator))
            before += separator
    return steps, before, after


def at_the_limits():
    """Each file has 500 upgrades and 1,000 fields, and up to 2,000 steps, all on one route."""
    shapes = [nested_splits(side) for side in [lambda at: True, lambda at: False, lambda at: at % 2]]
    shapes.append(([split("a", names(999) + ["a"])], " " * 999, ""))
    for splits, before, after in shapes:
        # The deepest part is long, so that every split handles all of it.
        records = [{"a": before + letter * 1_000_000 + after} for letter in "xy"]
        serves(["a"], [[]] * 499 + [splits], *records, {"a": None}, records[0], {})

        remaps = [remap("a", [["x", "y"], ["y", "x"]])] * (2000 - len(splits))
        records = [{"a": before + letter + after} for letter in "xy"]
        serves(["a"], [[]] * 499 + [splits + remaps], *records, {})


def deepest_route():
    """Retiring parts makes room for more, so the field a can be cut nearly 3,000 times."""
    for is_first in [True, False]:
        def spread(count):
            into = ["a"] + names(count) if is_first else names(count) + ["a"]
            return {**split("a", into), "surplus": "a"}

        steps = [spread(999), *[retire(name, "r") for name in names(999)],
                 spread(998), *[retire(name, "r") for name in names(998)], spread(999)]
        before, after = ("", " r" * 2996) if is_first else ("r " * 2996, "")
        records = [{"a": before + f"{letter} " * 500_000 + after} for letter in "xy"]
        serves(["a"], [[]] * 499 + [steps], *records)


def longest_file():
    """A retired value can take up nearly all of the file, and is shared by 500 versions."""
    value = "x" * ((8 << 20) - 20_000)
    rules = write_rules(["a"], *[[]] * 499, [retire("a", value)])
    rules.write_text(rules.read_text().ljust(8 << 20))
    with service(501), daemon(rules=rules):
        client = Client()
        assert client.ask("create", version=501, record={})["ok"]
        assert client.ask("get")["record"] == {"a": value}
        assert client.ask("update", record={"a": "x"})["field"] == "a"


past_the_limits()
too_large_for_memory()
long_value_in_many_parts()
at_the_limits()
deepest_route()
longest_file()
assert check(write_rules(names(1000), *[[]] * 500)).returncode == 0
