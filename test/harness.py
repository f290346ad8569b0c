"""Starts the built daemon and the demo's service, for the scripts in this folder."""
import contextlib
import json
import os
import pathlib
import shutil
import socket
import subprocess
import sys

DEMO = pathlib.Path(__file__).resolve().parent.parent / "demo"
PROGRAM = os.environ["PROGRAM"]


@contextlib.contextmanager
def running(*command, log=None):
    process = subprocess.Popen(command, stdout=subprocess.PIPE, stderr=log, text=True)
    try:
        assert process.stdout.readline().startswith("listening on"), "it didn't start"
        yield process
    finally:
        process.kill()
        process.wait()


def service(version=3):
    return running(sys.executable, DEMO / "registry.py", "new.sock", str(version))


def daemon(*options, service_socket="new.sock", rules=DEMO / "rules.json", log=None):
    shutil.copy(rules, "rules.json")
    return running(PROGRAM, "serve", "--listen", "old.sock", "--service", service_socket,
                   "--rules", "rules.json", "--state", "state", *options, log=log)


def report():
    command = [PROGRAM, "report", "--rules", "rules.json", "--state", "state"]
    return subprocess.check_output(command, text=True)


class Client:
    def __init__(self, path="old.sock"):
        self.socket = socket.socket(socket.AF_UNIX)
        self.socket.connect(path)
        self.socket.settimeout(60)
        self.replies = self.socket.makefile("rb")

    def ask_line(self, line):
        self.socket.sendall(line.encode() + b"\n")
        return json.loads(self.replies.readline())

    def ask(self, op, key="k", **members):
        return self.ask_line(json.dumps({"op": op, "key": key, **members}))
