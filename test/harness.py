"""What the scripts here share. PROGRAM is the broker's path, and PORT is a free port."""
import contextlib
import os
import resource
import signal
import socket
import subprocess
import threading
import time

PORT = int(os.environ["PORT"])
broker = None  # The process that the checks are running against.


class Client:
    def __init__(self, will_stall=False, receive_buffer=32 << 10):
        self.socket = socket.socket()
        if will_stall:  # Or the system would take megabytes off the broker's hands.
            self.socket.setsockopt(socket.SOL_SOCKET, socket.SO_RCVBUF, receive_buffer)
        self.socket.settimeout(60)
        self.socket.connect(("127.0.0.1", PORT))
        self.input = self.socket.makefile("r")

    def read(self):
        return self.input.readline().rstrip("\n")

    def reply(self):
        """Returns the lines up to and including the next reply."""
        lines = [self.read()]
        while lines[-1].startswith(("task ", "gone ")):
            lines.append(self.read())
        return lines

    def ask(self, line):
        self.socket.sendall(f"{line}\n".encode())
        return self.reply()

    def replies(self, lines):
        self.socket.sendall("".join(f"{line}\n" for line in lines).encode())
        return [self.read() for _ in lines]

    def work(self, lines):
        for at in range(0, len(lines), 500):
            batch = lines[at : at + 500]
            self.socket.sendall("".join(f"{line}\n" for line in batch).encode())
            for line in batch:
                reply = self.read()
                assert reply == "ok", (line[:80], reply)

    def close(self):
        self.input.close()
        self.socket.close()


def split(path, weights):
    children = " ".join(f"{name}:{weight}" for name, weight in weights.items())
    return [f"take {path}", f"split {path} {children}"]


def equal(count):
    return {name: 1 for name in range(count)}


def grow(worker, job, name_size=64):
    """Makes a job of 99,100 tasks, or as many as memory allows, and returns how many it has."""
    worker.work([f"start {job}"] + split(job, equal(99)))
    children = {f"{name:0{name_size}}": 1 for name in range(1000)}
    for part in range(99):
        take, declare = split(f"{job}/{part}", children)
        worker.work([take])
        reply = worker.ask(declare)
        if reply != ["ok"]:
            assert reply == ["error full"]
            return 100 + part * 1000
    return 99_100


def large_job(worker, job, name_size=1):
    """Makes a job of 99 parts of 1,000 tasks each, and returns the paths of those tasks."""
    names = [f"{name:0{name_size}}" for name in range(1000)]
    worker.work([f"start {job}"] + split(job, dict.fromkeys(names[:99], 1)))
    for part in names[:99]:
        worker.work(split(f"{job}/{part}", dict.fromkeys(names, 1)))
    return [f"{job}/{part}/{name}" for part in names[:99] for name in names]


def dashboards(count, paths, rng):
    """Returns clients that each watch 256 of the paths, picked at random."""
    clients = [Client() for _ in range(count)]
    for client in clients:
        lines = [f"watch {path} 0 1\n" for path in rng.sample(paths, 256)]
        client.socket.sendall("".join(lines).encode())
    for client in clients:
        assert [client.reply()[-1] for _ in range(256)] == ["ok"] * 256
    return clients


def allow_many_clients():
    """Raises the limit on open files, for this script and the brokers that it starts."""
    most = resource.getrlimit(resource.RLIMIT_NOFILE)[1]
    resource.setrlimit(resource.RLIMIT_NOFILE, (most, most))


def command(*options, port=PORT):
    return [os.environ["PROGRAM"], "--listen", f"127.0.0.1:{port}", *options]


@contextlib.contextmanager
def running(*options, memory="1G", ending=signal.SIGTERM):
    """Runs a broker for the length of a block, and then sends it the signal `ending`."""
    global broker
    environment = {**os.environ, "STET_MEMORY": memory}
    with subprocess.Popen(command(*options), stdout=subprocess.PIPE, env=environment) as broker:
        try:
            assert broker.stdout.readline().startswith(b"listening on ")
            yield
        finally:
            broker.send_signal(ending)
    assert broker.returncode == (-ending if ending == signal.SIGKILL else 0)


@contextlib.contextmanager
def paused():
    """Stops the broker for the length of a block, so that all that's sent reaches it at once."""
    broker.send_signal(signal.SIGSTOP)
    try:
        yield
    finally:
        broker.send_signal(signal.SIGCONT)


@contextlib.contextmanager
def no_reply_taking_over_2_seconds():
    worker, waits, is_over = Client(), [], threading.Event()
    worker.work(["start o"])

    def report():
        while not is_over.wait(0.001):
            began = time.monotonic()
            waits.append(60)  # This stands if the reply never comes.
            worker.work(["report o 1 2"])
            waits[-1] = time.monotonic() - began

    thread = threading.Thread(target=report)
    thread.start()
    try:
        yield
    finally:
        is_over.set()
        thread.join()
    assert max(waits) <= 2, max(waits)


def run_each(checks):
    for check in checks:
        began = time.monotonic()
        check()
        print(f"{check.__name__}: {time.monotonic() - began:.1f} s", flush=True)


def run(checks, memory, *options):
    with running(*options, memory=memory):
        run_each(checks)
