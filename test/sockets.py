#!/usr/bin/env python3
"""What only a real kernel shows: the socket's mode, who the peer is, and a stale socket file."""
import os
import signal
import stat
import time

from harness import Client, daemon, report, service

os.umask(0)  # The socket's mode mustn't depend on this.

# Each daemon is killed, so the next one finds its socket file still there.
for options, mode in [([], 0o660), (["--allow", "user"], 0o600), (["--allow", "everyone"], 0o666)]:
    with daemon(*options):
        assert stat.S_IMODE(os.stat("old.sock").st_mode) == mode

with daemon() as process:
    process.send_signal(signal.SIGHUP)
    client = Client()
    for _ in range(2):
        assert client.ask("get")["error"] == "unavailable"
        with service():
            assert client.ask("create", record={"nimi": "Õie Mägi"})["record"] == {"nimi": "Õie Mägi"}
    process.terminate()
    assert process.wait(10) == 0
    assert f"uid {os.geteuid()}: 4 requests" in report()

# A daemon that called itself would only answer once its first call had timed out, after 5 s.
with daemon(service_socket="./old.sock"):
    began = time.monotonic()
    assert Client().ask("get")["error"] == "unavailable"
    assert time.monotonic() - began < 4
