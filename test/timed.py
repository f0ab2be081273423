"""Times --drop-redundant in the built program, $PROGRAM, for the scripts beside this one."""
import filecmp

from built import OutOfTime, run

# Scripts run side by side, so the limit is on the processor's time, and not the clock's. It's for
# all the cores together.
MAX_ADDED_SECONDS = 10


def thin(name, *layers):
    """Returns how many of a plot's marks --drop-redundant keeps, or None if it adds too much time."""
    with open("plot", "w") as plot:
        plot.writelines(["page 432 288\n", *layers])
    whole = run("plot", 2400, out="whole", max_processor_seconds=300)
    seconds = whole.processor_seconds
    limit = round(seconds + MAX_ADDED_SECONDS)
    try:
        thinned = run("plot", 2400, "--drop-redundant", out="thinned", max_processor_seconds=limit)
    except OutOfTime:
        print(f"{name}: --drop-redundant adds more than {MAX_ADDED_SECONDS} s to {seconds:.1f} s", flush=True)
        return None

    print(f"{name}: {thinned.processor_seconds:.1f} s with --drop-redundant, and {seconds:.1f} s without", flush=True)
    assert thinned.count("dropped though visible") == whole.count("marks kept") - thinned.count("marks kept"), name
    assert filecmp.cmp("whole.png", "thinned.png", shallow=False), name
    return thinned.count("marks kept")
