"""Starts the built server, and talks to it."""
import contextlib
import json
import os
import socket
import subprocess

PORT = int(os.environ["PORT"])


@contextlib.contextmanager
def running_server(**settings):
    command = [os.environ["PROGRAM"], "--listen", f"127.0.0.1:{PORT}"]
    with subprocess.Popen(command, stdout=subprocess.PIPE, env={**os.environ, **settings}) as server:
        try:
            assert server.stdout.readline().startswith(b"listening on")
            yield server
        finally:
            server.kill()


def connect():
    return socket.create_connection(("127.0.0.1", PORT), timeout=120)


def encode(call):
    return json.dumps(call).encode() + b"\n"


def send_bytes(data):
    """Sends everything before reading, and closes the sending side."""
    with connect() as client:
        client.sendall(data)
        client.shutdown(socket.SHUT_WR)
        return [json.loads(line) for line in client.makefile()]


def send_all(calls):
    """Leaves off the last newline."""
    return send_bytes(b"".join(map(encode, calls))[:-1])


def ask(client, replies, call):
    client.sendall(encode(call))
    own = [next(replies)]
    while own[-1]["reply"] in ("opened", "cluster"):
        own.append(next(replies))
    assert all(reply["id"] == call["id"] for reply in own), own
    return own
