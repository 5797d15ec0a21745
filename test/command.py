"""Runs the built program, $PROGRAM, for the scripts beside this file, and reads what it prints."""
import collections
import dataclasses
import os
import re
import subprocess
import tempfile
import threading

MOST_SECONDS = 100

# An ending is an exit code, and the words that go with it.
ENOUGH = (0, "as many as were asked for")
LOPSIDED = (
    4,
    "as many as were asked for, but the work limit was reached, "
    "so they may favor earlier values (see --limit)",
)
ALL_FOUND = (0, "there are no others")
NONE_EXIST = (3, "no combination satisfies the conditions")
TOO_FEW = (3, "there are no others, so this is fewer than were asked for")
CUT_SHORT = (4, "the work limit was reached, so there may be more (see --limit)")

Closing = collections.namedtuple("Closing", "versions steps ending")


@dataclasses.dataclass
class Run:
    """The exit code, standard output, standard error and peak memory of a run.

    A child starts with its parent's peak, so `megabytes` is never less than the script's own.
    """

    code: int
    printed: str
    told: str
    megabytes: float = dataclasses.field(compare=False)

    def generators(self):
        return self.printed.partition("\nQuestions\n\n")[0]

    def sheet(self):
        """Returns the questions and the answers, each as a list of its lines."""
        _, heading, rest = self.printed.partition("\nQuestions\n\n")
        if not heading:
            return [], []
        questions, answers = rest.split("\nAnswer key\n\n")
        return entries(questions), entries(answers)

    def combinations(self):
        """Returns the numbers on the first line of each question."""
        return [tuple(map(int, lines[0].split())) for lines in self.sheet()[0]]

    def closing(self):
        """Reads the last line of standard error."""
        said = re.search(r"(?m)^exgen: ([\d,]+) versions? in ([\d,]+) steps?: (.*)\n\Z", self.told)
        assert said, self.told
        versions, steps = (int(number.replace(",", "")) for number in said.group(1, 2))
        return Closing(versions, steps, (self.code, said[3]))


def entries(section):
    """Returns the lines of each numbered entry, and checks the numbers and the indents."""
    assert section.endswith("\n"), section
    found = []
    for number, entry in enumerate(re.split(r"\n(?! )", section[:-1]), 1):
        label = f"{number}. "
        lines = entry.split("\n")
        assert lines[0].startswith(label), entry
        assert all(line.startswith(" " * len(label)) for line in lines[1:]), entry
        found.append([line[len(label) :] for line in lines])
    return found


def run(lines, *options):
    """Runs the program on a file called `template`, in a new folder, so threads can share this."""
    command = [os.environ["PROGRAM"], "template", *map(str, options)]
    with tempfile.TemporaryDirectory(dir=".") as folder:
        with open(f"{folder}/template", "w", encoding="utf-8") as template:
            template.write("\n".join(lines))
        with open(f"{folder}/told", "w+", encoding="utf-8") as told, subprocess.Popen(
            command, cwd=folder, stdout=subprocess.PIPE, stderr=told, encoding="utf-8"
        ) as child:
            # subprocess.run would see to the time limit, but only wait4 gives the peak memory.
            timer = threading.Timer(MOST_SECONDS, child.kill)
            timer.daemon = True
            timer.start()
            printed = child.stdout.read()
            _, status, usage = os.wait4(child.pid, 0)
            timer.cancel()
            child.returncode = os.waitstatus_to_exitcode(status)
            assert child.returncode >= 0, f"{command} crashed or took over {MOST_SECONDS} s"
            told.seek(0)
            return Run(child.returncode, printed, told.read(), usage.ru_maxrss / 1000)
