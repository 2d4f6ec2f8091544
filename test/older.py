#!/usr/bin/env python3
"""Finishes a repair that was saved by the last version in which a post could sink into the ground.

data/sunk-post.tar.gz is that version's data folder, after these lines:
    NEW gate
    TIMBER post head up mark south on ground
    TIMBER beam head east mark up on post
    JOINT beam post up
    WORK
    PROP beam for post
    REMOVE post down to yard
"""
import os
import pathlib
import socket
import subprocess

archive = pathlib.Path(__file__).resolve().parent / "data" / "sunk-post.tar.gz"
subprocess.run(["tar", "-xzf", archive], check=True)

port = int(os.environ["PORT"])
command = [os.environ["PROGRAM"], "--listen", f"127.0.0.1:{port}", "--data", "data"]
server = subprocess.Popen(command, stdout=subprocess.PIPE)
try:
    assert server.stdout.readline().startswith(b"listening on")
    connection = socket.create_connection(("127.0.0.1", port), timeout=60)
    replies = connection.makefile(encoding="utf-8")

    def read_details():
        first, *details = iter(lambda: replies.readline().strip(), "")
        assert first.startswith("OK"), (first, details)
        return details

    def ask(line):
        connection.sendall(f"{line}\n".encode())
        return read_details()

    read_details()
    ask("OPEN gate")
    assert ask("STATUS") == ["post is out, at yard", "beam is propped for post"]
    guide = [step for step in ask("GUIDE") if not step.startswith("#")]
    assert guide[-1] == "FINISH", guide
    for step in guide:
        ask(step)

    ask("DAMAGED post")
    plan = ask("PLAN")
    assert plan == ["WORK", "REMOVE beam up", "REMOVE post up"], plan
finally:
    server.kill()
