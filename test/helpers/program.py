# Runs the built program, and checks what every page and every refusal have in common.
import os
import re
import resource
import subprocess
from typing import NamedTuple


class Run(NamedTuple):
    options: str
    exit_code: int
    output: bytes
    errors: str
    seconds: float  # Of processor time, which the other scripts don't disturb.

    def page(self, budget):
        """Checks that whole lines were printed within the budget, and returns them."""
        assert (self.exit_code, self.errors) == (0, ""), (self.options, self.exit_code, self.errors)
        assert len(self.output) <= budget, (self.options, len(self.output))
        *lines, after = self.output.decode().split("\n")
        assert lines and after == "", self.options
        return lines

    def refusal(self, exit_code):
        """Checks that there's one message and nothing else, and returns it."""
        assert (self.exit_code, self.output) == (exit_code, b""), (self.options, self.errors)
        message = re.fullmatch("blockpic: (.*)\n", self.errors)
        assert message, (self.options, self.errors)
        return message[1]

    def least_budget(self):
        """Checks that the budget was refused, and returns the least that would do."""
        message = self.refusal(1)
        least = re.fullmatch(r"the budget is impossible: .* needs at least (\d+) bytes", message)
        assert least, (self.options, message)
        return int(least[1])


def run(options, stdin, one_core=False, timeout=None):
    command = [os.environ["PROGRAM"], *options.split()]
    env = os.environ | ({"STET_CORES": "1"} if one_core else {})
    before = seconds_used()
    done = subprocess.run(command, input=stdin, env=env, timeout=timeout, capture_output=True)
    return Run(options, done.returncode, done.stdout, done.stderr.decode(), seconds_used() - before)


def seconds_used():
    usage = resource.getrusage(resource.RUSAGE_CHILDREN)
    return usage.ru_utime + usage.ru_stime


def drawing_on_any_cores(options, budget, picture):
    """Checks that one core prints the same bytes as all of them, and returns those."""
    on_all, on_one = (run(f"{options} -b {budget}", picture, alone) for alone in [False, True])
    assert on_all.page(budget) == on_one.page(budget), options
    return on_all.output
