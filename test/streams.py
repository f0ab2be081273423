#!/usr/bin/env python3
"""Makes an output of the built program, $PROGRAM, its standard output, in each way that it can be.

The output has to get just the bytes of an ordinary file, and the report has to go somewhere else.
"""
import os
import pty
import socket
import subprocess
import tempfile
from pathlib import Path

NAMES_OF_STDOUT = ["/dev/stdout", "/dev/fd/1", "/proc/self/fd/1", "to_stdout"]
NAMES_OF_FILE = ["got", "./got", "here/got", "soft"]

# Stet's runtime prints this in a build for tests, but not in a plain build or a release.
HINT = b"A saved file had other names (hard links), which still have the old contents. (said once an hour)\n"

# Each way leaves the output's bytes in the file `got`.
WAYS = [
    ("{slim} | cat > got", NAMES_OF_STDOUT),
    ("{{ {slim} 3>&1; }} | cat > got", ["/dev/fd/3"]),
    ("{{ {slim}; }} > got", NAMES_OF_STDOUT + NAMES_OF_FILE),
    ("{{ {slim}; }} >> got", NAMES_OF_STDOUT + NAMES_OF_FILE),
    ("echo old > got; {{ {slim}; }} >> got", ["got"]),
    ("touch hard; ln hard got; {{ {slim}; }} > hard", ["got"]),
    ("mkfifo fifo; cat fifo > got & {{ {slim}; }} > fifo && wait", NAMES_OF_STDOUT + ["fifo"]),
]


def run(command, stdout=subprocess.PIPE, stderr=subprocess.PIPE):
    """Returns the exit code, standard output and error, and what's then in `got` and `other`."""
    with tempfile.TemporaryDirectory(dir=".") as name:
        folder = Path(name)
        (folder / "plot").write_text("page 10 10\n5 5 2 #0000ff square\n5 5 4 #ff0000 square\n")
        for link, target in [("here", "."), ("soft", "got"), ("to_stdout", "/dev/stdout"), ("to_null", "/dev/null")]:
            (folder / link).symlink_to(target)

        shell = ["bash", "-o", "pipefail", "-c", command]
        result = subprocess.run(shell, cwd=folder, stdout=stdout, stderr=stderr, timeout=30)
        files = [path.read_bytes() if path.exists() else None for path in (folder / "got", folder / "other")]
        return (result.returncode, result.stdout, result.stderr and result.stderr.replace(HINT, b""), *files)


def check(command, *expected, **streams):
    found = run(command, **streams)
    assert found == expected, f"{command}: {found}"


def check_output(option, other_option):
    def slim(name, other_name="other"):
        return f'"$PROGRAM" plot --dpi 72 {option} {name} {other_option} {other_name}'

    report = b"marks read: 2\nmarks dropped: 1\nmarks kept: 1\nkept though hidden: 0\npixels changed: 0 of 100\n"
    *printed, whole, other = run(slim("got"))
    assert printed == [0, report, b""], printed

    for way, names in WAYS:
        for name in names:
            check(way.format(slim=slim(name)), 0, b"", report, whole, other)

            # If standard error is an output too, there's nowhere left for the report.
            check(way.format(slim=f"{slim(name)} 2>&1"), 0, b"", b"", whole, other)
            check(way.format(slim=slim(name, "/dev/stderr")), 0, b"", other, whole, None)

    ours, theirs = socket.socketpair()
    with theirs:
        check(slim("/dev/stdout"), 0, None, report, None, other, stdout=theirs)
    assert ours.makefile("rb").read() == whole

    # A terminal keeps nothing, so it can show the report too.
    screen, terminal = pty.openpty()
    check(f"stty -opost <&1; {slim('/dev/stdout')}", 0, None, None, None, other, stdout=terminal, stderr=terminal)
    os.write(terminal, b"." * len(report))
    assert open(screen, "rb").read(len(whole + report)) == whole + report

    # What a file held isn't erased through a link, and a report that's lost is an error.
    check(f"echo old > got; {slim('/dev/stdout')} >> got", 0, b"", report, b"old\n" + whole, other)
    code, _, _, got, _ = run(f"echo old > got; {slim('soft')} >> got")
    assert (code, got) == (3, b"old\n")
    check(f"{slim('/dev/stdout')} 2> /dev/full", 3, whole, b"", None, other)

    # Any device but /dev/null counts as a file.
    check(f"{slim('/dev/zero')} > /dev/zero", 0, b"", report, None, other)

    # In every other run, the report stays on standard output.
    for name in ["/dev/null", "to_null", "/dev/stdout"]:
        check(f"{slim(name)} > /dev/null", 0, b"", b"", None, other)
    check(slim("/dev/null"), 0, report, b"", None, other)
    check(slim("/dev/stderr"), 0, report, whole, None, other)
    check(f"{slim('/dev/null')} > got", 0, b"", b"", report, other)
    check(f"{slim('/dev/null', '/dev/stdout')} > got", 0, b"", report, other, None)


check_output("--out", "--preview")
check_output("--preview", "--out")
