#!/usr/bin/env python3
"""Starts the built broker in ways that it has to refuse."""
import subprocess

from harness import run_checks
from harness.client import Client
from harness.process import COMMAND, PROGRAM, broker
from harness.users import replace_file, user


def expect_failure(command, exit_code, why):
    ran = subprocess.run(command, capture_output=True, timeout=30)
    assert ran.returncode == exit_code and not ran.stdout and why in ran.stderr, ran


def check_bad_options():
    expect_failure([PROGRAM], 2, b"--listen")
    for command in [[PROGRAM], COMMAND]:
        expect_failure(command + ["--wills"], 2, b"--wills")


def check_address_in_use():
    with broker():
        client = Client("client")
        expect_failure(COMMAND, 1, b"in use")
        client.sync()


def check_bad_users_file():
    replace_file(user("dash", "read fleet/#", "read cmd/#/1"))
    for file, why in [("users", b"line 3"), ("missing", b"no such file")]:
        expect_failure(COMMAND + ["--users", file], 1, why)


if __name__ == "__main__":
    run_checks(globals())
