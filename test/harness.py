"""Starts the built relay and talks to it, for the scripts in this folder."""
import contextlib
import fcntl
import os
import socket
import subprocess
import termios
import threading
import time

NODE_PORT = int(os.environ["PORT"])
CONTROL_PORT = NODE_PORT + 1


class Client:
    def __init__(self, port):
        self.socket = socket.create_connection(("127.0.0.1", port), timeout=120)
        self.socket.setsockopt(socket.IPPROTO_TCP, socket.TCP_NODELAY, 1)
        self.file = self.socket.makefile("r", encoding="utf-8", newline="\n")

    def write(self, text):
        self.socket.sendall(text.encode())

    def read(self):
        line = self.file.readline()
        assert line.endswith("\n"), "the relay closed the connection"
        return line[:-1]

    def ask(self, request, last=("ok", "error")):
        self.write(request + "\n")
        lines = [self.read()]
        while not lines[-1].startswith(last):
            lines.append(self.read())
        return lines

    def ping(self):
        return self.ask("ping", "pong")[:-1]

    def leave(self, text):
        """Writes lines at once and closes the connection fully, without reading any more."""
        self.write(text)
        self.file.close()
        self.socket.close()

    def wait_until_transmitted(self):
        """Waits until all that was written has reached the relay's system."""
        while fcntl.ioctl(self.socket, termios.TIOCOUTQ, bytes(4)) != bytes(4):
            time.sleep(0.01)

    def read_to_end(self):
        with contextlib.suppress(ConnectionResetError):
            while self.socket.recv(1 << 16):
                pass

    def flood(self, line, count):
        """Sends a line many times while reading the replies, and returns the last of those."""
        with background(lambda: [self.write(line) for _ in range(count)]):
            replies = [self.read() for _ in range(count * line.count("\n"))]
        return replies[-1]


@contextlib.contextmanager
def background(work):
    thread = threading.Thread(target=work, daemon=True)
    thread.start()
    yield
    thread.join()


def within(seconds, work):
    started = time.monotonic()
    result = work()
    assert time.monotonic() - started < seconds
    return result


def node(name):
    client = Client(NODE_PORT)
    assert client.ask(f"node {name}") == ["ok"]
    return client


def a_shutdown_prints_what_is_held(relay):
    node("a").ask("send away last", "sent")
    relay.terminate()
    assert relay.communicate(timeout=10)[0] == "message a:1 away last held queued\n"


def run(checks, shut_down=a_shutdown_prints_what_is_held, exit_code=0, stderr=None, **environment):
    addresses = ["--listen", f"127.0.0.1:{NODE_PORT}", "--control", f"127.0.0.1:{CONTROL_PORT}"]
    command = [os.environ["PROGRAM"], *addresses]
    relay = subprocess.Popen(
        command, stdout=subprocess.PIPE, stderr=stderr, text=True, env=os.environ | environment
    )
    try:
        for _ in range(2):
            assert relay.stdout.readline().startswith("listening")
        control = Client(CONTROL_PORT)
        for check in checks:
            started = time.monotonic()
            check(control)
            control.ask("reset")
            print(f"{check.__name__}: {time.monotonic() - started:.1f} s", flush=True)

        shut_down(relay)
        assert relay.returncode == exit_code
    finally:
        relay.kill()
