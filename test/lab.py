"""What the scripts here share: sockets, the lab's file, and runs of the built program."""
import contextlib
import dataclasses
import os
import socket
import subprocess
import sys
import time

# A helper listens on PORT, and the candidates' bases have the next four.
PROGRAM, PORT = os.environ["PROGRAM"], int(os.environ["PORT"])
HOST = "127.0.0.1"
HELPER = f"{HOST}:{PORT}"
OTHER = {"local": "remote", "remote": "local"}
ARROW = {"local": "-->", "remote": "<--"}

# These options try each direction once, and wait long enough for an answer on a busy machine.
ONE_TRY = "--attempts 1 --interval 5ms --timeout 3s"


def skip(reason):
    with open(os.environ["SKIP_FILE"], "w") as file:
        file.write(reason)
    sys.exit()


def bases_on(host):
    return {"local": (host, PORT + 1), "remote": (host, PORT + 2)}


BASES = bases_on(HOST)


def written(address):
    host, port = address[:2]
    return f"[{host}]:{port}" if ":" in host else f"{host}:{port}"


def open_socket(host=HOST, port=0):
    udp = socket.socket(socket.AF_INET6 if ":" in host else socket.AF_INET, socket.SOCK_DGRAM)
    udp.bind((host, port))
    return udp


def address_of(bound):
    return written(bound.getsockname())


def take_over(host, port):
    """Binds a port that the program may have just had. Its Go process outlives it by a moment."""
    for _ in range(2000):
        with contextlib.suppress(OSError):
            return open_socket(host, port)
        time.sleep(0.01)
    return open_socket(host, port)


def wait_until_free(*addresses):
    for address in addresses:
        take_over(*address).close()


def write_lab(lines, file="lab"):
    with open(file, "w") as lab:
        lab.write("\n".join(lines))


@contextlib.contextmanager
def running_helper(file="lab", listen=HELPER, pausable=False):
    """Yields a helper's process once it's ready. Its `address` is the one that it printed.

    A process that's `pausable` has a group of its own, as in a shell, so that os.killpg reaches Go's too.
    """
    command = [PROGRAM, "serve", file, "--listen", listen]
    with subprocess.Popen(command, stdout=subprocess.PIPE, text=True, start_new_session=pausable) as helper:
        try:
            greeting = helper.stdout.readline()
            assert greeting.startswith("Helping"), greeting
            helper.address = greeting.split()[-1]
            yield helper
        finally:
            helper.terminate()


def start_check(options="", helper=None, file="lab", controlling="local", pausable=False):
    """Starts `check`, and returns its process. `helper` is a helper's address."""
    wait_until_free(BASES["local"])
    command = [PROGRAM, "check", file, "--controlling", controlling, *options.split()]
    if helper:
        command += ["--helper", helper]
    began = time.monotonic()
    run = subprocess.Popen(command, stdout=subprocess.PIPE, stderr=subprocess.PIPE, text=True, start_new_session=pausable)
    run.began = began
    return run


@dataclasses.dataclass
class Finished:
    returncode: int
    stdout: str
    stderr: str
    seconds: float

    def result(self):
        """Returns the lines of the Result, which has to be there."""
        assert "Result\n" in self.stdout, self
        return self.stdout.split("Result\n")[1].splitlines()


def finish(run):
    """Waits for a run that start_check began."""
    with run:
        try:
            stdout, stderr = run.communicate(timeout=60)
        finally:
            run.kill()
    return Finished(run.returncode, stdout, stderr, time.monotonic() - run.began)


def check(options="", helper=None, file="lab", controlling="local"):
    return finish(start_check(options, helper, file, controlling))


def check_new_lab(lines, options, has_helper, host=HOST, controlling="local"):
    """Checks these candidates, with a helper of their own if asked, once no earlier run has their ports."""
    wait_until_free(*((host, port) for port in range(PORT + 1, PORT + 5)))
    write_lab(lines)
    if not has_helper:
        return check(options, controlling=controlling)
    address = written((host, PORT))
    with running_helper(listen=address):
        return check(options, address, controlling=controlling)
