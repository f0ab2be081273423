"""Times --drop-redundant in the built program, $PROGRAM, for the scripts beside this one."""
import filecmp
import os
import re
import resource
import subprocess

# Scripts run side by side, so the limit is on the processor's time, and not the clock's. It's for
# all the cores together.
MAX_ADDED_SECONDS = 10


def run(out, options, max_seconds):
    """Returns the report's counts by name and the seconds that it took, or None if it ran out."""
    command = [os.environ["PROGRAM"], "plot", "--dpi", "2400", "--out", f"{out}.pdf", "--preview", f"{out}.png"]
    child = subprocess.Popen(command + options, stdout=subprocess.PIPE, text=True)
    resource.prlimit(child.pid, resource.RLIMIT_CPU, (max_seconds, max_seconds))
    counts = {name: int(count) for name, count in re.findall(r"(.+): (\d+)", child.stdout.read())}
    _, status, usage = os.wait4(child.pid, 0)
    seconds = usage.ru_utime + usage.ru_stime
    if status != 0 and seconds > max_seconds - 1:
        return None
    assert status == 0, (status, options)
    return counts, seconds


def thin(name, *layers):
    """Returns how many of a plot's marks the option keeps, or None if it adds too much time."""
    with open("plot", "w") as plot:
        plot.writelines(["page 432 288\n", *layers])
    whole, seconds = run("whole", [], 300)
    result = run("thinned", ["--drop-redundant"], round(seconds + MAX_ADDED_SECONDS))
    if result is None:
        print(f"{name}: the option adds more than {MAX_ADDED_SECONDS} s to {seconds:.1f} s", flush=True)
        return None

    thinned, thinned_seconds = result
    print(f"{name}: {thinned_seconds:.1f} s with the option, and {seconds:.1f} s without", flush=True)
    assert thinned["dropped though visible"] == whole["marks kept"] - thinned["marks kept"], name
    assert filecmp.cmp("whole.png", "thinned.png", shallow=False), name
    return thinned["marks kept"]
