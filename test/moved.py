#!/usr/bin/env python3
"""Moves a run's folder, or repoints the link to it, and starts another run under the same name. A
run is held up by the pipe that it's reading."""
import itertools
import os
import subprocess
import tempfile
import time

from support.program import HEADER, TIMEOUT, command

REST = ",m,USD,1,2027-01-05T12:00:00Z\n"
FIRST, SECOND = f"{HEADER}a{REST}b{REST}junk\n", f"{HEADER}a{REST}c{REST}"


def start(folder, *options):
    pipes = dict.fromkeys(["stdin", "stdout", "stderr"], subprocess.PIPE)
    run = subprocess.Popen(command("/dev/stdin", "settlement", folder, *options), text=True, **pipes)
    last_draft, deadline = f"{folder}/rejected.csv.partial", time.monotonic() + TIMEOUT
    while not (os.path.exists(last_draft) and os.path.getsize(last_draft)):
        assert run.poll() is None and time.monotonic() < deadline, "the run didn't begin"
        time.sleep(0.01)
    return run


def finish(run, gateway):
    return run.communicate(gateway, timeout=TIMEOUT), run.returncode


def files_in(folder):
    return {name: open(f"{folder}/{name}").read() for name in os.listdir(folder)}


for is_link, is_second_done, options in itertools.product(
    [False, True], [False, True], [[], ["--max-rejected", "0"]]
):
    os.chdir(tempfile.mkdtemp(dir="."))
    with open("settlement", "w") as file:
        file.write(f"{HEADER}a{REST}")
    first_alone = finish(start("first", *options), FIRST)
    second_alone = finish(start("second"), SECOND)

    if is_link:
        os.mkdir("old")
        os.symlink("old", "out")
    first = start("out", *options)
    if is_link:
        os.mkdir("new")
        os.remove("out")
        os.symlink("new", "out")
    else:
        os.rename("out", "old")

    second = start("out")
    if is_second_done:
        assert finish(second, SECOND) == second_alone

    # Even a scratch file that came and went would change the folder's time.
    os.utime("out", (0, 0))
    before = files_in("out")
    assert finish(first, FIRST) == first_alone
    assert files_in("out") == before and os.stat("out").st_mtime == 0
    assert files_in("old") == files_in("first")

    if not is_second_done:
        assert finish(second, SECOND) == second_alone
    assert files_in("out") == files_in("second")
    os.chdir("..")
