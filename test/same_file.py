#!/usr/bin/env python3
"""Gives the built program one file or pipe as both exports, by each pair of its names."""
import itertools
import os
import subprocess

EXPORT = b"reference,merchant,currency,amount,time\na,m,USD,1,2027-01-05T12:00:00Z\n"


def expect_refused(names, **options):
    before = sorted(os.listdir("."))
    for pair in itertools.product(names, repeat=2):
        command = [os.environ["PROGRAM"], *pair, "-o", "out"]
        ended = subprocess.run(command, capture_output=True, timeout=120, **options)
        assert (ended.returncode, ended.stdout) == (2, b"") and b"same file" in ended.stderr, ended
        assert sorted(os.listdir(".")) == before


def with_links(name):
    os.link(name, f"hard_{name}")
    os.symlink(name, f"soft_{name}")
    return [name, os.path.abspath(name), f"hard_{name}", f"soft_{name}"]


with open("file", "wb") as file:
    file.write(EXPORT)
with open("file", "rb") as file:
    expect_refused(with_links("file") + ["/dev/stdin"], stdin=file)

# Nobody writes to these pipes, so a run that read one would wait.
os.mkfifo("pipe")
expect_refused(with_links("pipe"))
unnamed, writing_end = os.pipe()
expect_refused(["/dev/stdin", "/dev/fd/0", f"/dev/fd/{unnamed}"], stdin=unnamed, pass_fds=[unnamed])
