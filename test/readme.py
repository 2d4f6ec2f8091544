#!/usr/bin/env python3
"""Types README.md's example at the built server. A reply that isn't shown there has to be OK."""
import pathlib
import re

from console import arguments, Client, running_server

readme = (pathlib.Path(__file__).resolve().parent.parent / "README.md").read_text("utf-8")
transcript = "".join(re.findall(r"```text\n(.*?)```", readme, re.DOTALL))
exchanges = [text.splitlines() for text in re.split(r"^> ", transcript, flags=re.MULTILINE)[1:]]
assert exchanges, "README.md has no example"

# The server is started as it's shown there, but on a port that's free.
address = "127.0.0.1:7070"
assert f"$ tmp/main {' '.join(arguments(address))}\nlistening on {address}\n" in readme

with running_server():
    carpenter = Client()
    assert f"$ nc 127.0.0.1 7070\n{carpenter.greeting[0]}\n" in readme
    for line, *shown in exchanges:
        reply = carpenter.ask(line, shown[0] if shown else "OK")
        assert not shown or reply == shown, (line, reply)
