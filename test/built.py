"""Runs the built program, for the scripts beside this one and those in slow/."""
import os
import re
import resource
import subprocess
import threading
import time
from dataclasses import dataclass
from pathlib import Path


@dataclass
class Run:
    report: str
    seconds: float
    processor_seconds: float  # This is for all the cores together.
    megabytes: float  # This is the peak, and is never less than what the script itself held.

    def count(self, name):
        return int(re.search(rf"^{name}: (\d+)", self.report, re.MULTILINE)[1])


class OutOfTime(Exception):
    """The program used up its `max_processor_seconds`."""


def run(
    file, dpi, *options, out="f", preview=None, program=None, cores=None,
    piped=None, stdin=None, timeout=None, max_processor_seconds=None,
):
    """Runs `program`, or else $PROGRAM, which has to succeed within `timeout` seconds.

    It writes OUT.pdf, and OUT.png unless `preview` names another file. Its standard input is a pipe
    with the bytes `piped`, or the open file `stdin`.
    """
    command = [program or os.environ["PROGRAM"], file, "--dpi", str(dpi), "--out", f"{out}.pdf"]
    command += ["--preview", preview or f"{out}.png", *options]
    env = {**os.environ, "STET_CORES": str(cores)} if cores else None
    start = time.monotonic()
    child = subprocess.Popen(command, env=env, stdin=subprocess.PIPE if piped else stdin, stdout=subprocess.PIPE)
    if max_processor_seconds:
        resource.prlimit(child.pid, resource.RLIMIT_CPU, (max_processor_seconds, max_processor_seconds))

    killer = threading.Timer(timeout, child.kill)
    killer.start()
    try:
        if piped:
            with child.stdin:
                child.stdin.write(piped)
        report = child.stdout.read().decode()
    finally:
        killer.cancel()

    # Unlike child.wait, this says what the child used.
    _, status, usage = os.wait4(child.pid, 0)
    result = Run(report, time.monotonic() - start, usage.ru_utime + usage.ru_stime, usage.ru_maxrss / 1024)
    if status != 0 and max_processor_seconds and result.processor_seconds > max_processor_seconds - 1:
        raise OutOfTime(command)
    assert status == 0, (status, command, result)
    return result


def outputs(file, dpi, *options, **how):
    """Returns the report, the PDF and the PNG of a run."""
    return run(file, dpi, *options, **how).report, Path("f.pdf").read_bytes(), Path("f.png").read_bytes()
