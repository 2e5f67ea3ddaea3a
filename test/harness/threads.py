"""Has clients act at the same time."""
import concurrent.futures
import contextlib
import threading

pool = concurrent.futures.ThreadPoolExecutor(64)


@contextlib.contextmanager
def repeating(*actions):
    """Does each action again and again, in a thread of its own, until its connection is closed."""

    def repeat(action):
        with contextlib.suppress(OSError):
            while not done.is_set():
                action()

    done = threading.Event()
    threads = [pool.submit(repeat, action) for action in actions]
    try:
        yield
    finally:
        done.set()
    for thread in threads:
        thread.result()
