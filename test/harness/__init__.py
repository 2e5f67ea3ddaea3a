"""What the scripts in test/ and slow/ share. A script imports only this, and never another script.

Each script finds the built broker in $PROGRAM and a free port in $PORT, as `stet test --scripts`
sets them.
"""
import time


def run_checks(script):
    """Runs each function whose name begins with check_, given a script's globals()."""
    checks = {name: check for name, check in script.items() if name.startswith("check_")}
    assert checks, "the script has no checks"
    for name, check in checks.items():
        began = time.monotonic()
        check()
        print(f"{name}: {time.monotonic() - began:.1f} s", flush=True)
