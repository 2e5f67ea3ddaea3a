"""Starts the built broker, and measures it."""
import contextlib
import os
import resource
import subprocess

PROGRAM, PORT = os.environ["PROGRAM"], int(os.environ["PORT"])
COMMAND = [PROGRAM, "--listen", f"127.0.0.1:{PORT}"]


@contextlib.contextmanager
def broker(log=None, users=None, flags=(), exit_code=0, **settings):
    """Stops the broker at the end, unless it has ended. A signal's exit code is negative."""
    command = COMMAND + list(flags) + (["--users", users] if users else [])
    environment = {**os.environ, **settings}
    process = subprocess.Popen(command, stdout=subprocess.PIPE, stderr=log, env=environment)
    try:
        assert process.stdout.readline().startswith(b"listening"), "the broker didn't start"
        yield process
        process.terminate()
        assert process.wait(20) == exit_code, f"the broker ended with {process.returncode}"
    finally:
        process.kill()
        process.wait()


def allow_all_files():
    """Raises the limit on open files, for this script and the brokers that it goes on to start."""
    resource.setrlimit(resource.RLIMIT_NOFILE, [resource.getrlimit(resource.RLIMIT_NOFILE)[1]] * 2)


def cost(process, action):
    """The seconds of processor time that the broker spends on the action. It has only one core, so
    that's how long the other clients wait, and a busy machine doesn't add to it."""

    def used():
        with open(f"/proc/{process.pid}/stat") as stat:
            ticks = stat.read().rpartition(")")[2].split()[11:13]
        return sum(map(int, ticks)) / os.sysconf("SC_CLK_TCK")

    before = used()
    action()
    return used() - before
