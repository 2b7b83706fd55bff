"""Runs the built program for the scripts in this folder. It has no #! line, so it isn't one of them."""
import json
import os
import resource
import subprocess


def run(plan, *options, seconds=None, processor_seconds=None):
    """Runs the program on a plan, within any limits, and returns the finished process."""

    def limit_processor_time():
        if processor_seconds is not None:
            resource.setrlimit(resource.RLIMIT_CPU, (processor_seconds, processor_seconds))

    command = [os.environ["PROGRAM"], "-", *options]
    return subprocess.run(
        command, input=plan, text=True, capture_output=True, timeout=seconds, preexec_fn=limit_processor_time
    )


def output(plan, *options, **limits):
    """Returns what the program prints for a plan that has to get a report."""
    done = run(plan, *options, **limits)
    assert done.returncode == 0, f"exit code {done.returncode} for ...{plan[-300:]}\n{done.stderr}"
    return done.stdout


def json_report(plan, *options, **limits):
    return json.loads(output(plan, "--json", *options, **limits))


def expect_peak_below(most_mb):
    """Checks the most memory that any of this script's runs so far has held."""
    peak_mb = resource.getrusage(resource.RUSAGE_CHILDREN).ru_maxrss // 1024
    assert peak_mb <= most_mb, f"{peak_mb} MB"
