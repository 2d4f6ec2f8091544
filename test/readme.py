#!/usr/bin/env python3
"""Types README.md's example at the built server. A reply that isn't shown there has to be OK."""
import os
import pathlib
import re
import socket
import subprocess

readme = (pathlib.Path(__file__).resolve().parent.parent / "README.md").read_text("utf-8")
transcript = "".join(re.findall(r"```text\n(.*?)```", readme, re.DOTALL))
exchanges = [text.splitlines() for text in re.split(r"^> ", transcript, flags=re.MULTILINE)[1:]]
assert exchanges, "README.md has no example"

port = int(os.environ["PORT"])
command = [os.environ["PROGRAM"], "--listen", f"127.0.0.1:{port}", "--data", "data"]
server = subprocess.Popen(command, stdout=subprocess.PIPE)
try:
    assert server.stdout.readline().startswith(b"listening on")
    connection = socket.create_connection(("127.0.0.1", port), timeout=60)
    replies = connection.makefile(encoding="utf-8")

    def read_reply():
        return list(iter(lambda: replies.readline().rstrip("\n"), ""))

    assert read_reply()[0].startswith("OK")
    for line, *shown in exchanges:
        connection.sendall(f"{line}\n".encode())
        reply = read_reply()
        assert reply == shown if shown else reply[0].startswith("OK"), (line, reply)
finally:
    server.kill()
