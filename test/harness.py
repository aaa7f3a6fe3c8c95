"""Runs the built program on a script, for the other files here. It knows nothing of what a report ought to say."""
import os
import re
import subprocess
import tempfile
from pathlib import Path
from typing import NamedTuple

PROGRAM = os.path.abspath(os.environ["PROGRAM"])
SEED = int(os.environ.get("SEED", 1))
FILE = "script.txt"
ENTRY = rf"{re.escape(FILE)}:(\d+): (\S+): (.+)\n((?: .+\n)*)"


class Entry(NamedTuple):
    """What a report says of one chain, or of one function."""

    line: int
    function: str
    verdict: str
    details: str  # The indented lines.


class Report(NamedTuple):
    exit_code: int
    text: str

    def entries(self):
        assert not re.sub(ENTRY, "", self.text), f"some lines are in no entry:\n{self.text}"
        return [Entry(int(line), *rest) for line, *rest in re.findall(ENTRY, self.text)]

    def entries_by_line(self, functions):
        """Only these functions may have entries."""
        entries = self.entries()
        assert {entry.function for entry in entries} <= set(functions)
        return {entry.line: entry for entry in entries}

    def last_verdicts(self):
        """Maps each outermost function to the verdict on the last chain anywhere inside it."""
        return {entry.function.partition(".")[0]: entry.verdict for entry in self.entries()}


def report_on(source, functions, ranges, options=(), exit_code=None, seconds=None):
    """`ranges` maps each sensor to its limits. The check has to be made in time, and to give any `exit_code`."""
    command = [PROGRAM, FILE, *functions, *(f"--range={name}={limits}" for name, limits in ranges.items()), *options]
    with tempfile.TemporaryDirectory(dir=".") as folder:  # Each run has its own, so that several can go at once.
        Path(folder, FILE).write_text(source)
        try:
            run = subprocess.run(command, cwd=folder, capture_output=True, text=True, timeout=seconds)
        except subprocess.TimeoutExpired:
            raise SystemExit(f"no report within {seconds} seconds, with {options}, on\n{source[:3000]}")
    assert run.returncode in (0, 1) and not run.stderr, f"exit code {run.returncode}: {run.stderr}"
    assert exit_code in (None, run.returncode), f"exit code {run.returncode}:\n{run.stdout[:3000]}"
    return Report(run.returncode, run.stdout)


def is_passed(source, function):
    """Whether a function has no finding, when `p` is from 0 to 99."""
    return report_on(source, [function], {"p": "0..99"}).exit_code == 0
