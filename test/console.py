"""Starts the built server and talks to it, for the scripts beside this one. It has no #! line, so
it isn't run as a script itself."""
import contextlib
import os
import socket
import subprocess
import threading

PORT = int(os.environ["PORT"])


def arguments(address):
    return ["--listen", address, "--data", "data"]


@contextlib.contextmanager
def running_server():
    """Runs the server on the folder `data`, and kills it afterward."""
    address = f"127.0.0.1:{PORT}"
    command = [os.environ["PROGRAM"], *arguments(address)]
    with subprocess.Popen(command, stdout=subprocess.PIPE, text=True) as server:
        try:
            assert server.stdout.readline() == f"listening on {address}\n"
            yield server
        finally:
            server.kill()


class Client:
    """One connection. A reply is a list of lines, with its details indented as they were sent."""

    def __init__(self):
        self.socket = socket.create_connection(("127.0.0.1", PORT), timeout=120)
        self.lines = self.socket.makefile(encoding="utf-8")
        self.greeting = self.expect_reply("the greeting")

    def read_reply(self):
        """Returns an empty list once the server has closed the connection."""
        return list(iter(lambda: self.lines.readline().rstrip("\n"), ""))

    def expect_reply(self, request, status="OK"):
        reply = self.read_reply()
        assert reply and reply[0].startswith(status), (request, reply[:3])
        return reply

    def ask(self, line, status="OK"):
        self.socket.sendall(f"{line}\n".encode())
        return self.expect_reply(line, status)

    def send_all(self, lines):
        """Sends the lines without waiting for replies, as a pasted file would. All must be OK."""
        text = "".join(f"{line}\n" for line in lines).encode()
        writer = threading.Thread(target=self.socket.sendall, args=(text,), daemon=True)
        writer.start()
        for line in lines:
            if not line.startswith("#"):
                self.expect_reply(line)
        writer.join()

    def send_last(self, data):
        """Sends the bytes, closes the sending side, and returns all the replies."""
        with self.socket, self.lines:
            self.socket.sendall(data)
            self.socket.shutdown(socket.SHUT_WR)
            return list(iter(self.read_reply, []))


def details(reply):
    return [line.strip() for line in reply[1:]]
