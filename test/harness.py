"""Sets up and runs the built program for the scripts beside this, which start in an empty folder."""
import os
import pathlib
import resource
import subprocess

DUMPS = pathlib.Path("dumps")


def save(name, contents):
    """Saves a dump or a pattern file in the plan's folder."""
    DUMPS.mkdir(exist_ok=True)
    (DUMPS / name).write_bytes(contents)


def save_copies(names, contents):
    """Saves many dumps that are alike. Links are quicker than files, but a file can only have so many."""
    for n, name in enumerate(names):
        if n % 1000 == 0:
            save(name, contents)
            original = name
        else:
            os.link(DUMPS / original, DUMPS / name)


def save_map(size, row, column):
    pathlib.Path("map").write_text(f"size {size}\nrow {row}\ncolumn {column}\n")


def run(plan, *options, cpu_seconds=None, cores=None):
    """Runs the program on this plan, with the map and the dumps that were saved."""
    def limit_time():
        if cpu_seconds:
            resource.setrlimit(resource.RLIMIT_CPU, (cpu_seconds, cpu_seconds))

    save("plan.txt", plan.encode())
    settings = {"STET_CORES": str(cores)} if cores else {}
    return subprocess.run([os.environ["PROGRAM"], "map", DUMPS, *options], text=True,
                          capture_output=True, env=os.environ | settings, preexec_fn=limit_time)


def report(plan, *options, **limits):
    """Returns what a run prints, which has to succeed."""
    result = run(plan, *options, **limits)
    assert result.returncode == 0, f"{options} ended with {result.returncode}: {result.stderr}"
    return result.stdout
