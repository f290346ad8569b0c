#!/usr/bin/env python3
"""A service whose listen queue is full, which only a real kernel has."""
import concurrent.futures
import contextlib
import json
import os
import socket
import threading
import time

from harness import Client, daemon

OK = b'{"ok":true,"version":3,"revision":1,"record":{}}\n'


@contextlib.contextmanager
def busy_service(queue, before_reply):
    """It takes one connection at a time, and calls `before_reply` with each request."""
    def serve():
        with contextlib.suppress(OSError):
            while True:
                with listener.accept()[0] as peer, peer.makefile("rb") as lines:
                    before_reply(json.loads(lines.readline()))
                    with contextlib.suppress(BrokenPipeError):
                        peer.sendall(OK)

    with socket.socket(socket.AF_UNIX) as listener:
        listener.bind("new.sock")
        listener.listen(queue)
        threading.Thread(target=serve, daemon=True).start()
        yield
        listener.shutdown(socket.SHUT_RDWR)
    os.remove("new.sock")


def twenty_scripts():
    def script(number):
        return [Client().ask("create", f"{number}-{i}", record={}).get("error") for i in range(50)]

    with daemon(), busy_service(5, lambda _: time.sleep(0.02)):
        with concurrent.futures.ThreadPoolExecutor(20) as pool:
            errors = [error for replies in pool.map(script, range(20)) for error in replies if error]
    assert not errors, errors


twenty_scripts()
