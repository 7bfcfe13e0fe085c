"""Times a day's work on a story from stories.py. Usage: day.py STORY PROGRAM...

The programs take turns, and each part's best time is printed. The indexes are left beside STORY.
"""
import os
import random
import sys
import time

ROUNDS = 5


def day(story):
    """Returns each part's commands, with INDEX where the index's path belongs."""
    rng = random.Random(1)
    with open(story) as lines:
        numbers = [n for n, line in enumerate(lines, 1) if line.strip()[:1] not in ("", "+")]

    def line():
        by_scene = f"scene_{rng.randrange(100_000)}:{rng.randrange(6)}"
        return rng.choice([by_scene, str(rng.choice(numbers))])

    def ask():
        return ["ask", "INDEX", line(), f"fact_{rng.randrange(20_000)}"]

    return {
        "index": [["index", story, "-o", "INDEX"]] * 5,
        "ask": [ask() for _ in range(1000)],
        "route": [ask() + ["--route"] for _ in range(20)],
        "facts": [["facts", "INDEX", line()] for _ in range(50)],
        "lines": [["lines", "INDEX"]],
    }


def milliseconds(program, index, commands):
    discard_output = [(os.POSIX_SPAWN_OPEN, 1, os.devnull, os.O_WRONLY, 0)]
    started = time.perf_counter()
    for command in commands:
        words = [program] + [index if word == "INDEX" else word for word in command]
        _, status = os.waitpid(os.posix_spawn(program, words, {}, file_actions=discard_output), 0)
        assert os.waitstatus_to_exitcode(status) in (0, 1), words
    return 1000 * (time.perf_counter() - started)


def main(story, *programs):
    parts = day(story)
    times = {(program, part): [] for program in programs for part in parts}
    for _ in range(ROUNDS):
        for part, commands in parts.items():
            for n, program in enumerate(programs):
                times[program, part].append(milliseconds(program, f"{story}.{n}.index", commands))

    for program in programs:
        best = {part: min(times[program, part]) for part in parts}
        shown = ", ".join(f"{part} {ms:.0f}" for part, ms in best.items())
        print(f"{program}: {sum(best.values()):.0f} ms ({shown})")


main(*sys.argv[1:])
