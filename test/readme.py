#!/usr/bin/env python3
"""Types README.md's example at the built server. A reply that isn't shown there has to be OK."""
import pathlib
import re

from console import Client, running_server

readme = (pathlib.Path(__file__).resolve().parent.parent / "README.md").read_text("utf-8")
transcript = "".join(re.findall(r"```text\n(.*?)```", readme, re.DOTALL))
exchanges = [text.splitlines() for text in re.split(r"^> ", transcript, flags=re.MULTILINE)[1:]]
assert exchanges, "README.md has no example"

with running_server():
    carpenter = Client()
    for line, *shown in exchanges:
        reply = carpenter.ask(line, shown[0] if shown else "OK")
        assert not shown or reply == shown, (line, reply)
