#!/usr/bin/env python3
"""Repairs a frame of 2,000 pieces on the built server, with other clients connected meanwhile.
Then it does so with jacks. Each time, a joint is corrected in the middle.

With --full, the frame is at every limit of the survey: 64-byte names, 16 supports for each piece
and 10,000 joints. That takes a few minutes, so slow/largest.sh runs it.
"""
import sys
import time

from console import Client, details, running_server

IS_FULL = "--full" in sys.argv
PIECES = 2000
NAME_SIZE, SUPPORTS, JOINTS = (64, 16, 10_000) if IS_FULL else (4, 2, PIECES)


def name(number):
    return str(number).zfill(NAME_SIZE)


def survey_of_a_stack():
    """Each timber only lifts off those below it, so all must come out to reach the lowest."""
    lines = []
    for number in range(PIECES):
        below = [name(other) for other in range(max(0, number - SUPPORTS), number)]
        lines.append(f"TIMBER {name(number)} head east mark up on {' '.join(below) or 'ground'}")

    joints = [f"JOINT {name(0)} ground up"]
    for gap in range(1, 7):
        joints += [f"JOINT {name(n)} {name(n - gap)} up" for n in range(gap, PIECES)]
    return lines + joints[:JOINTS]


def timed(what, action):
    start = time.monotonic()
    result = action()
    print(f"{what}: {time.monotonic() - start:.2f} s", flush=True)
    return result


def correct_top_joint(carpenter, refusal):
    """Forgets a joint and records it again, after one that ties the top timber to the ground."""
    top, below = name(PIECES - 1), name(PIECES - 2)
    timed("UNJOINT", lambda: carpenter.ask(f"UNJOINT {top} {below}"))
    reply = timed("JOINT with except", lambda: carpenter.ask(f"JOINT {top} {below} except north"))
    assert reply[0].endswith(" going up or south or east or west"), reply
    carpenter.ask(f"UNJOINT {top} {below}")
    timed("refused JOINT", lambda: carpenter.ask(f"JOINT {top} ground down", refusal))
    timed("JOINT", lambda: carpenter.ask(f"JOINT {top} {below} up"))


def dismantle():
    carpenter, onlookers = Client(), [Client() for _ in range(20)]
    carpenter.ask("NEW pagoda")
    timed("survey", lambda: carpenter.send_all(survey_of_a_stack()))
    carpenter.ask(f"DAMAGED {name(0)}")
    first_step, *plan = details(timed("plan", lambda: carpenter.ask("PLAN")))
    assert first_step == "WORK"
    assert plan == [f"REMOVE {name(number)} up" for number in reversed(range(PIECES))]

    carpenter.ask("REHEARSE")
    timed("rehearsed removals", lambda: carpenter.send_all(plan))
    guide = details(carpenter.ask("GUIDE"))
    timed("rehearsed returns", lambda: carpenter.send_all(guide))
    for onlooker in onlookers:
        assert onlooker.ask("OPEN pagoda") == ["OK pagoda is open, in survey mode"]

    carpenter.send_all(["END", "WORK"])
    timed("work", lambda: carpenter.send_all([f"{step} to {'x' * 200}" for step in plan]))


def jack_up():
    """Raises all of the stack but its lowest timber, and leaves that one out."""
    carpenter = Client()
    carpenter.send_all(["OPEN pagoda", f"DAMAGED {name(0)}"])
    reply = timed("plan with a jack", lambda: carpenter.ask("PLAN JACK"))
    summary, plan = reply[0], details(reply)
    assert summary.endswith(f"0 pegs, set 0 props, and raise 1,999 pieces on {SUPPORTS} jacks")
    assert plan[-2:] == [f"JACK {name(1)}", f"REMOVE {name(0)} up"]
    timed("jacking", lambda: carpenter.send_all(plan[:-1] + [f"{plan[-1]} to yard"]))


def lower():
    carpenter = Client()
    carpenter.ask("OPEN pagoda")
    assert sum(line.endswith(" is raised") for line in carpenter.ask("STATUS")) == PIECES - 1
    correct_top_joint(carpenter, "ERR raised:")
    guide = details(carpenter.ask("GUIDE"))
    assert guide[-2:] == ["LOWER", "FINISH"]
    timed("lowering", lambda: carpenter.send_all(guide))


def jack_up_a_deck():
    """Every joist rests on every sill, and needs a JACK of its own."""
    sills, joists = range(SUPPORTS), range(SUPPORTS, PIECES)
    below = " ".join(name(sill) for sill in sills)
    lines = [f"TIMBER {name(sill)} head east mark up on ground" for sill in sills]
    lines += [f"TIMBER {name(joist)} head north mark up on {below}" for joist in joists]
    joints = [f"JOINT {name(0)} ground up"]
    joints += [f"JOINT {name(joist)} {name(sill)} up" for sill in sills for joist in joists]

    carpenter = Client()
    carpenter.send_all(["NEW deck"] + lines + joints[:JOINTS] + [f"DAMAGED {name(0)}"])
    plan = details(timed("plan with many jacks", lambda: carpenter.ask("PLAN JACK")))
    assert sum(step.startswith("# jack ") for step in plan) == len(joists) * SUPPORTS
    assert [step for step in plan if step.startswith("JACK")] == [f"JACK {name(n)}" for n in joists]
    timed("many jacks", lambda: carpenter.send_all(plan[:-1] + [f"{plan[-1]} to yard"]))
    carpenter.send_all(details(carpenter.ask("GUIDE")))


def reassemble():
    carpenter = Client()
    carpenter.send_all(["OPEN pagoda", "REASSEMBLE"])
    assert carpenter.ask("STATUS")[0] == "OK reassembly mode, 2000 of 2000 out, 0 props"
    correct_top_joint(carpenter, "ERR blocked:")
    guide = details(timed("guide", lambda: carpenter.ask("GUIDE")))
    timed("reassembly", lambda: carpenter.send_all(guide))
    assert carpenter.ask("STATUS") == ["OK survey mode, 0 of 2000 out, 0 props"]


# The server is killed after each part, so the next goes on from what was saved.
with running_server():
    dismantle()
with running_server():
    reassemble()
    jack_up()
with running_server() as server:
    lower()
    jack_up_a_deck()
    server.terminate()
    assert server.wait(timeout=30) == 0
