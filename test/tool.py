"""What the scripts share: writing a design, and running the built tool, $PROGRAM, on it."""
import csv
import os
import subprocess


def write_design(path, lines):
    with open(path, "w") as file:
        file.write("\n".join(lines))
    return path


def attempt(command, design, *options, timeout=None):
    """Returns the finished process, whatever its exit code."""
    arguments = [os.environ["PROGRAM"], command, design, *options]
    return subprocess.run(arguments, capture_output=True, timeout=timeout)


def run(command, design, *options, timeout=None):
    """Returns what a command prints. It has to succeed."""
    ran = attempt(command, design, *options, timeout=timeout)
    assert ran.returncode == 0, f"{command} {design} exited with {ran.returncode}: {ran.stderr}"
    return ran.stdout.decode()


def read_wiring(design):
    """Returns the wiring list's rows, each by its columns' headings."""
    return list(csv.DictReader(run("wiring", design).removeprefix("\ufeff").splitlines()))
