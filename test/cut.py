#!/usr/bin/env python3
"""Sends files that end partway through a line. A scene can't close just its sending side."""
from console import Client, running_server


def replies_to(file):
    """Sends the file, closes the sending side, and returns the first line of each reply."""
    return [reply[0] for reply in Client().send_last(file)]


def codes_for(file):
    return ["OK" if reply.startswith("OK") else reply.split(":")[0] for reply in replies_to(file)]


with running_server():
    assert codes_for(b"NEW gate\n") == ["OK"]
    codes = codes_for(b"OPEN gate\nTIMBER sill head east mark up on ground")
    assert codes == ["OK", "ERR cut"], codes
    assert replies_to(b"OPEN gate\nPIECES\n")[1] == "OK 0 pieces"

    # Wherever a file is cut, each command that was begun gets one reply, and only a whole one runs.
    file = "FRAMES\r\n \t\r\n  # 門\nNEW 本堂\n\nSTATUS\n".encode()
    for size in range(len(file) + 1):
        *whole, last = [line.strip()[:1] not in (b"", b"#") for line in file[:size].split(b"\n")]
        codes = codes_for(file[:size])
        assert codes == ["OK"] * sum(whole) + ["ERR cut"] * last, (file[:size], codes)
        assert codes_for("DELETE 本堂\n".encode()) == ["OK" if sum(whole) > 1 else "ERR missing"]

    # A browser's request is turned away with no reply, though it's never read to its end.
    assert codes_for(b"POST / HTTP/1.1\r\n\r\nNEW hall") == []
