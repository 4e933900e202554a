"""Starts the built server, and talks to it."""
import contextlib
import json
import os
import socket
import subprocess

PROGRAM = os.environ["PROGRAM"]
PORT = int(os.environ["PORT"])


@contextlib.contextmanager
def running_server(**settings):
    command = [PROGRAM, "--listen", f"127.0.0.1:{PORT}"]
    environment = {**os.environ, **settings}
    with subprocess.Popen(command, stdout=subprocess.PIPE, env=environment) as server:
        try:
            assert server.stdout.readline().startswith(b"listening on")
            yield server
        finally:
            server.kill()


def encode(call, compact=False):
    return json.dumps(call, separators=(",", ":") if compact else None).encode() + b"\n"


def ends_its_call(reply):
    return reply["reply"] not in ("opened", "cluster")


class Client:
    """One connection to the server. Use it in a `with`."""

    def __init__(self, timeout=120):
        self.socket = socket.create_connection(("127.0.0.1", PORT), timeout)
        self.lines = self.socket.makefile()

    def __enter__(self):
        return self

    def __exit__(self, *_):
        self.lines.close()
        self.socket.close()

    def send(self, *calls, compact=False):
        self.send_bytes(b"".join(encode(call, compact) for call in calls))

    def send_bytes(self, data):
        self.socket.sendall(data)

    def finish_sending(self):
        self.socket.shutdown(socket.SHUT_WR)

    def read(self):
        line = self.lines.readline()
        assert line, "the server closed the connection"
        return json.loads(line)

    def read_until_closed(self):
        return [json.loads(line) for line in self.lines]

    def read_until_ended(self, *call_ids):
        """Returns all the replies that come until a call with each of these ids has ended."""
        replies, waiting = [], list(call_ids)
        while waiting:
            replies.append(reply := self.read())
            if ends_its_call(reply) and reply["id"] in waiting:
                waiting.remove(reply["id"])
        return replies

    def ask(self, call):
        """Returns the call's replies. No other may come among them."""
        self.send(call)
        replies = self.read_until_ended(call["id"])
        assert all(reply["id"] == call["id"] for reply in replies), replies
        return replies

    def ask_together(self, calls):
        """Numbers the calls and sends them at once, with no spaces. Returns each one's replies."""
        ids = range(len(calls))
        self.send(*({**call, "id": at} for at, call in zip(ids, calls)), compact=True)
        replies = self.read_until_ended(*ids)
        return [[reply for reply in replies if reply["id"] == at] for at in ids]


def send_file(data):
    """Sends everything on a new connection and closes its sending side. Returns the replies."""
    with Client() as client:
        client.send_bytes(data)
        client.finish_sending()
        return client.read_until_closed()


def send_all(calls):
    """Sends the calls as a file that has no last newline."""
    return send_file(b"".join(map(encode, calls))[:-1])
