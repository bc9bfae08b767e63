#!/usr/bin/env python3
"""Gives the built program one file or pipe as both exports, by each pair of its names."""
import itertools
import os

from support.program import HEADER, run


def expect_refused(names, **options):
    before = sorted(os.listdir("."))
    for pair in itertools.product(names, repeat=2):
        ended = run(*pair, "out", **options)
        assert (ended.exit_code, ended.stdout) == (2, "") and "same file" in ended.stderr, ended
        assert sorted(os.listdir(".")) == before


def with_links(name):
    os.link(name, f"hard_{name}")
    os.symlink(name, f"soft_{name}")
    return [name, os.path.abspath(name), f"hard_{name}", f"soft_{name}"]


with open("file", "w") as file:
    file.write(HEADER + "a,m,USD,1,2027-01-05T12:00:00Z\n")
with open("file", "rb") as file:
    expect_refused(with_links("file") + ["/dev/stdin"], stdin=file)

# Nobody writes to these pipes, so a run that read one would wait.
os.mkfifo("pipe")
expect_refused(with_links("pipe"))
unnamed, writing_end = os.pipe()
expect_refused(["/dev/stdin", "/dev/fd/0", f"/dev/fd/{unnamed}"], stdin=unnamed, pass_fds=[unnamed])
