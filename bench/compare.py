#!/usr/bin/env python3
"""Compares the speed and memory of the working tree's searches with those of an earlier commit.

Run it by hand on a quiet machine. Both versions are built with today's programs, and run in turn.
Up to 5% between their median times is noise.
"""
import argparse
import shutil
import statistics
import subprocess
import tempfile
import time
from pathlib import Path

PROJECT = Path(__file__).resolve().parent.parent

# Each is a program and its arguments.
CASES = [
    "bench/waiting --players 1 --limit 200 --playouts 200000",
    "bench/waiting --players 2 --limit 200 --playouts 200000",
    "bench/waiting --players 1 --playouts 10000",
    "bench/forced --playouts 15000",
    "bench/drawn --playouts 15000",
    "bench/endless --exploration 0 --limit 200 --playouts 200000",
    "bench/endless --limit 30 --playouts 1000000",
    "demo/main 2 200000 1",
]


def export(commit, folder):
    """Fills a folder with the package as it was at a commit, and with today's programs."""
    archive = subprocess.check_output(["git", "archive", commit], cwd=PROJECT)
    subprocess.run(["tar", "-x", "-C", folder], input=archive, check=True)
    for programs in {Path(case.split()[0]).parent for case in CASES}:
        shutil.copytree(PROJECT / programs, folder / programs, dirs_exist_ok=True)


def build(project, program):
    """Makes an optimized build, and returns its path."""
    built = project / "tmp" / program.replace("/", "-")
    done = subprocess.run(["stet", "build", f"{program}.stet", "-o", built],
                          cwd=project, capture_output=True, text=True)
    if done.returncode != 0:
        raise SystemExit(done.stdout + done.stderr)
    return built


def run(built, arguments):
    """Returns what one run printed, its seconds and its peak megabytes."""
    start = time.perf_counter()
    # GNU time measures the memory, since a child of this script would count Python's too.
    done = subprocess.run(["time", "-f", "%M", built, *arguments], check=True, capture_output=True)
    return done.stdout, time.perf_counter() - start, int(done.stderr) / 1024


def compare(case, old_project, runs):
    program, *arguments = case.split()
    old, new = build(old_project, program), build(PROJECT, program)
    answers, seconds, megabytes = set(), {old: [], new: []}, {old: [], new: []}
    for turn in range(runs):
        for built in (old, new) if turn % 2 == 0 else (new, old):
            printed, taken, peak = run(built, arguments)
            answers.add(printed)
            seconds[built].append(taken)
            megabytes[built].append(peak)

    before, after = statistics.median(seconds[old]), statistics.median(seconds[new])
    memory = " -> ".join(f"{statistics.median(megabytes[built]):.1f}" for built in (old, new))
    print(f"{case:60} {before:.2f} -> {after:.2f} s ({after / before - 1:+.0%}), {memory} MB",
          flush=True)
    if len(answers) > 1:
        print("  The two versions printed different answers.")


def main():
    parser = argparse.ArgumentParser(description=__doc__)
    parser.add_argument("commit", help="the commit to compare with")
    parser.add_argument("--runs", type=int, default=12, help="how often to run each version")
    parser.add_argument("--only", default="", help="run just the cases that contain this text")
    settings = parser.parse_args()
    with tempfile.TemporaryDirectory() as folder:
        export(settings.commit, Path(folder))
        for case in CASES:
            if settings.only in case:
                compare(case, Path(folder), settings.runs)


main()
