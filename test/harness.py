"""What the scripts in this folder share: the built daemon, the service or a socket in its place, and a client."""
import contextlib
import json
import os
import pathlib
import shutil
import socket
import subprocess
import sys

DEMO = pathlib.Path(__file__).resolve().parent.parent / "demo"
PROGRAM = os.environ["PROGRAM"]
MIB = 1 << 20


@contextlib.contextmanager
def running(*command, log=None):
    process = subprocess.Popen(command, stdout=subprocess.PIPE, stderr=log, text=True)
    try:
        assert process.stdout.readline().startswith("listening on"), "it didn't start"
        yield process
    finally:
        process.kill()
        process.wait()


def service(version=3):
    return running(sys.executable, DEMO / "registry.py", "new.sock", str(version))


@contextlib.contextmanager
def listening(queue=128, timeout=30):
    """The service's socket, for a script that plays the service itself. Its file is left behind."""
    with contextlib.suppress(FileNotFoundError):
        os.remove("new.sock")
    with socket.socket(socket.AF_UNIX) as listener:
        listener.bind("new.sock")
        listener.listen(queue)
        listener.settimeout(timeout)
        yield listener


@contextlib.contextmanager
def accepted(listener):
    """The daemon's next connection, and a file that reads its lines."""
    with listener.accept()[0] as peer, peer.makefile("rb") as lines:
        yield peer, lines


def daemon(*options, service_socket="new.sock", rules=DEMO / "rules.json", log=None):
    shutil.copy(rules, "rules.json")
    return running(PROGRAM, "serve", "--listen", "old.sock", "--service", service_socket,
                   "--rules", "rules.json", "--state", "state", *options, log=log)


def report():
    command = [PROGRAM, "report", "--rules", "rules.json", "--state", "state"]
    return subprocess.check_output(command, text=True)


def request_line(op, key="k", **members):
    return json.dumps({"op": op, "key": key, **members})


class Client:
    def __init__(self, path="old.sock"):
        self._socket = socket.socket(socket.AF_UNIX)
        self._socket.connect(path)
        self._socket.settimeout(60)
        self._replies = self._socket.makefile("rb")

    def send(self, *lines):
        self._socket.sendall("".join(line + "\n" for line in lines).encode())

    def receive(self):
        return json.loads(self._replies.readline())

    def ask_line(self, line):
        self.send(line)
        return self.receive()

    def ask(self, op, key="k", **members):
        return self.ask_line(request_line(op, key, **members))

    def ask_batch(self, lines):
        """Sends all of the lines and ends the input, and only then reads every reply."""
        self.send(*lines)
        self._socket.shutdown(socket.SHUT_WR)
        return [json.loads(reply) for reply in self._replies]
