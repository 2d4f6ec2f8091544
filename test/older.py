#!/usr/bin/env python3
"""Finishes a repair that was saved by the last version in which a post could sink into the ground.

data/sunk-post.tar.gz is that version's data folder, after these lines:
    NEW gate
    TIMBER post head up mark south on ground
    TIMBER beam head east mark up on post
    JOINT beam post up
    WORK
    PROP beam for post
    REMOVE post down to yard
"""
import pathlib
import subprocess

from console import Client, details, running_server

archive = pathlib.Path(__file__).resolve().parent / "data" / "sunk-post.tar.gz"
subprocess.run(["tar", "-xzf", archive], check=True)

with running_server():
    carpenter = Client()
    carpenter.ask("OPEN gate")
    assert details(carpenter.ask("STATUS")) == ["post is out, at yard", "beam is propped for post"]
    guide = details(carpenter.ask("GUIDE"))
    assert guide[-1] == "FINISH", guide
    carpenter.send_all(guide)

    carpenter.ask("DAMAGED post")
    plan = details(carpenter.ask("PLAN"))
    assert plan == ["WORK", "REMOVE beam up", "REMOVE post up"], plan
