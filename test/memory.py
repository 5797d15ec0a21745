#!/usr/bin/env python3
"""Measures the built program's peak memory, where --count's draws fail and its search finds a lot."""
import os
import subprocess


def run(lines, *options):
    """Returns the exit code, the questions and the peak memory in megabytes."""
    with open("memory", "w") as file:
        file.write("\n".join([*lines, "answer: A"]))
    command = [os.environ["PROGRAM"], "memory", *map(str, options)]
    child = subprocess.Popen(command, stdout=subprocess.PIPE, stderr=subprocess.DEVNULL, text=True)
    sheet = child.stdout.read().partition("\nQuestions\n\n")[2]
    _, status, usage = os.wait4(child.pid, 0)
    questions = sheet.partition("\nAnswer key")[0].splitlines()
    return os.waitstatus_to_exitcode(status), questions, usage.ru_maxrss / 1000


def rising(variables):
    """Twelve of the variables are in order, which no draw finds."""
    names = [f"x{i + 1}" for i in range(variables)]
    return [
        f"{', '.join(names)} in 1..100",
        f"require {' <= '.join(names[:12])}",
        f"question: {' '.join(f'[[{name}]]' for name in names)}",
    ]


for variables in 30, 100:
    code, questions, megabytes = run(rising(variables))
    assert (code, len(questions)) == (4, 10) and megabytes < 100, (variables, code, megabytes)
