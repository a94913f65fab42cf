"""What the scripts here share. PROGRAM is the broker's path, and PORT is a free port."""
import contextlib
import os
import pathlib
import re
import resource
import shutil
import signal
import socket
import subprocess
import threading
import time

PORT = int(os.environ["PORT"])
MEGABYTE = 1 << 20
broker = None  # The process that the checks are running against.


class Client:
    def __init__(self, receive_buffer=None):
        self.socket = socket.socket()
        if receive_buffer:
            self.socket.setsockopt(socket.SOL_SOCKET, socket.SO_RCVBUF, receive_buffer)
        self.socket.settimeout(60)
        self.socket.connect(("127.0.0.1", PORT))
        self.input = self.socket.makefile("r")

    def read(self):
        return self.input.readline().rstrip("\n")

    def reply(self):
        """Returns the lines up to and including the next reply."""
        lines = [self.read()]
        while lines[-1].startswith(("task ", "gone ")):
            lines.append(self.read())
        return lines

    def ask(self, line):
        self.socket.sendall(f"{line}\n".encode())
        return self.reply()

    def replies(self, lines):
        self.socket.sendall("".join(f"{line}\n" for line in lines).encode())
        return [self.read() for _ in lines]

    def work(self, lines):
        for at in range(0, len(lines), 500):
            batch = lines[at : at + 500]
            self.socket.sendall("".join(f"{line}\n" for line in batch).encode())
            for line in batch:
                reply = self.read()
                assert reply == "ok", (line[:80], reply)

    def close(self):
        self.input.close()
        self.socket.close()


def stalling_client(line=None, answer="task .*", receive_buffer=32 << 10):
    """Returns a client that stalls the broker's writes whenever it stops reading.

    Its buffer is small, or the system would take megabytes off the broker's hands. It sends any
    `line`, and reads only the first line that comes back, which has to match `answer`.
    """
    client = Client(receive_buffer)
    if line:
        client.socket.sendall(f"{line}\n".encode())
        first = client.read()
        assert re.fullmatch(answer, first), first
    return client


def split(path, weights):
    children = " ".join(f"{name}:{weight}" for name, weight in weights.items())
    return [f"take {path}", f"split {path} {children}"]


def equal(count):
    return {name: 1 for name in range(count)}


def large_job(worker, job, name_size=1, part_name_size=1, may_fill=False):
    """Makes a job of 99,100 tasks, as 99 parts of 1,000 leaves, and returns the leaves' paths.

    With `may_fill`, it stops at the first part that's refused for memory.
    """
    parts = [f"{part:0{part_name_size}}" for part in range(99)]
    names, leaves = [f"{name:0{name_size}}" for name in range(1000)], []
    worker.work([f"start {job}"] + split(job, dict.fromkeys(parts, 1)))
    for part in parts:
        take, declare = split(f"{job}/{part}", dict.fromkeys(names, 1))
        worker.work([take])
        reply = worker.ask(declare)
        if may_fill and reply == ["error full"]:
            break
        assert reply == ["ok"], reply
        leaves += [f"{job}/{part}/{name}" for name in names]
    return leaves


def dashboards(count, paths, rng):
    """Returns clients that each watch 256 of the paths, picked at random."""
    clients = [Client() for _ in range(count)]
    for client in clients:
        lines = [f"watch {path} 0 1\n" for path in rng.sample(paths, 256)]
        client.socket.sendall("".join(lines).encode())
    for client in clients:
        assert [client.reply()[-1] for _ in range(256)] == ["ok"] * 256
    return clients


def allow_many_clients():
    """Raises the limit on open files, for this script and the brokers that it starts."""
    most = resource.getrlimit(resource.RLIMIT_NOFILE)[1]
    resource.setrlimit(resource.RLIMIT_NOFILE, (most, most))


def size_of(folder):
    return sum(file.stat().st_size for file in os.scandir(folder))


def write_folder(folder, files):
    """Makes a folder that has just these files."""
    shutil.rmtree(folder, ignore_errors=True)
    pathlib.Path(folder).mkdir()
    for name, data in files.items():
        pathlib.Path(folder, name).write_bytes(data)


def command(*options, port=PORT):
    return [os.environ["PROGRAM"], "--listen", f"127.0.0.1:{port}", *options]


@contextlib.contextmanager
def running(*options, memory="1G", ending=signal.SIGTERM):
    """Runs a broker for the length of a block, and then sends it the signal `ending`."""
    global broker
    environment = {**os.environ, "STET_MEMORY": memory}
    with subprocess.Popen(command(*options), stdout=subprocess.PIPE, env=environment) as broker:
        try:
            assert broker.stdout.readline().startswith(b"listening on ")
            yield
        finally:
            broker.send_signal(ending)
    assert broker.returncode == (-ending if ending == signal.SIGKILL else 0)


@contextlib.contextmanager
def paused():
    """Stops the broker for the length of a block, so that all that's sent reaches it at once."""
    broker.send_signal(signal.SIGSTOP)
    try:
        yield
    finally:
        broker.send_signal(signal.SIGCONT)


@contextlib.contextmanager
def reporting(worker, reports, pause):
    """Has the worker repeat the reports during a block. Yields the time that each round takes."""
    waits, is_over = [], threading.Event()

    def report():
        while not is_over.wait(pause):
            began = time.monotonic()
            waits.append(60)  # This stands if a reply never comes.
            worker.work(reports)
            waits[-1] = time.monotonic() - began

    thread = threading.Thread(target=report)
    thread.start()
    try:
        yield waits
    finally:
        is_over.set()
        thread.join()


@contextlib.contextmanager
def no_reply_taking_over_2_seconds():
    worker = Client()
    worker.work(["start o"])
    with reporting(worker, ["report o 1 2"], pause=0.001) as waits:
        yield
    assert max(waits) <= 2, max(waits)


def run_each(checks):
    for check in checks:
        began = time.monotonic()
        check()
        print(f"{check.__name__}: {time.monotonic() - began:.1f} s", flush=True)


def run(checks, memory, *options):
    with running(*options, memory=memory):
        run_each(checks)
