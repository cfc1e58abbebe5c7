"""Starts the built relay and talks to it, for the scripts in this folder."""
import contextlib
import fcntl
import os
import socket
import subprocess
import termios
import threading
import time

NODE_PORT = int(os.environ["PORT"])
CONTROL_PORT = NODE_PORT + 1
LARGEST_BODY = "x" * (1 << 20)


class Client:
    def __init__(self, port):
        self.socket = socket.create_connection(("127.0.0.1", port), timeout=120)
        self.socket.setsockopt(socket.IPPROTO_TCP, socket.TCP_NODELAY, 1)
        self.file = self.socket.makefile("r", encoding="utf-8", newline="\n")

    def write(self, text):
        self.socket.sendall(text.encode())

    def read(self):
        line = self.file.readline()
        assert line.endswith("\n"), "the relay closed the connection"
        return line[:-1]

    def ask(self, request, last=("ok", "error")):
        self.write(request + "\n")
        lines = [self.read()]
        while not lines[-1].startswith(last):
            lines.append(self.read())
        return lines

    def ping(self):
        return self.ask("ping", "pong")[:-1]

    def leave(self, text):
        """Writes lines at once and closes the connection fully, without reading any more."""
        self.write(text)
        self.file.close()
        self.socket.close()

    def wait_until_transmitted(self):
        """Waits until all that was written has reached the relay's system."""
        while fcntl.ioctl(self.socket, termios.TIOCOUTQ, bytes(4)) != bytes(4):
            time.sleep(0.01)

    def read_to_end(self):
        with contextlib.suppress(ConnectionResetError):
            while self.socket.recv(1 << 16):
                pass

    def flood(self, line, count):
        """Sends a line many times while reading the replies, and returns the last of those."""
        with background(lambda: [self.write(line) for _ in range(count)]):
            replies = [self.read() for _ in range(count * line.count("\n"))]
        return replies[-1]


@contextlib.contextmanager
def background(work):
    thread = threading.Thread(target=work, daemon=True)
    thread.start()
    yield
    thread.join()


def timed(work):
    """Returns how many seconds the work took, and its result."""
    started = time.monotonic()
    result = work()
    return time.monotonic() - started, result


def within(limit, work):
    seconds, result = timed(work)
    assert seconds < limit, seconds
    return result


def node(name):
    client = Client(NODE_PORT)
    assert client.ask(f"node {name}") == ["ok"]
    return client


def send_bulk(sender, receiver_name):
    """Sends 50 messages that are more than a socket holds, so the relay is stuck until they're read."""
    sender.flood(f"send {receiver_name} bulk {LARGEST_BODY}\n", 50)


def slow_down(control, cut_count):
    """Makes cuts that stop nothing, but that each message has to be checked against."""
    control.flood("".join(f"isolate spare{index}\n" for index in range(cut_count)), 1)


@contextlib.contextmanager
def writing_until_closed(client, line):
    """Has a node write a line over and over, among many pings, and read all that it's sent."""
    is_over = threading.Event()

    def write():
        with contextlib.suppress(OSError):
            while not is_over.is_set():
                client.write(line + "ping\n" * 1000)

    with background(write), background(client.read_to_end):
        yield
        is_over.set()


def fill_memory(control, sender, line):
    """Sends a message that stays held until the run is full, and returns how many were taken."""
    while (reply := sender.flood(line * 1000, 1)).startswith("sent"):
        pass
    assert reply == "error run_is_full"
    count = len(control.ask("held")) - 1
    assert 10_000 < count < 1_000_000
    return count


def hold_messages_and_terminate(relay, thousands):
    """Returns the lines that the relay should print."""
    count = 1000 * thousands
    assert node("a").flood("send b x\n" * 1000, thousands) == f"sent a:{count}"
    relay.terminate()
    return [f"message a:{number} b x held queued\n" for number in range(1, count + 1)]


def a_shutdown_prints_what_is_held(relay):
    node("a").ask("send away last", "sent")
    relay.terminate()
    assert relay.communicate(timeout=10)[0] == "message a:1 away last held queued\n"


def run(checks, shut_down=a_shutdown_prints_what_is_held, exit_code=0, stderr=None, **environment):
    addresses = ["--listen", f"127.0.0.1:{NODE_PORT}", "--control", f"127.0.0.1:{CONTROL_PORT}"]
    command = [os.environ["PROGRAM"], *addresses]
    relay = subprocess.Popen(
        command, stdout=subprocess.PIPE, stderr=stderr, text=True, env=os.environ | environment
    )
    try:
        for _ in range(2):
            assert relay.stdout.readline().startswith("listening")
        control = Client(CONTROL_PORT)
        for check in checks:
            seconds, _ = timed(lambda: check(control))
            control.ask("reset")
            print(f"{check.__name__}: {seconds:.1f} s", flush=True)

        shut_down(relay)
        assert relay.returncode == exit_code
    finally:
        relay.kill()
