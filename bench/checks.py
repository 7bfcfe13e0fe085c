"""Prints a story from stories.py with 100,000 random checks added. Usage: checks.py STORY"""
import collections
import random
import sys

CHECKS = 100_000


def main(story):
    rng = random.Random(1)
    with open(story) as file:
        rows = file.read().splitlines()

    facts = sorted({fact for row in rows if row.startswith("  +") for fact in row.split()[1:]})
    counts = collections.Counter(rng.randrange(len(rows)) for _ in range(CHECKS))
    for n, row in enumerate(rows):
        print(row)
        for _ in range(counts[n]):
            print(f"  {rng.choice('?!')} {rng.choice(facts)}")


main(*sys.argv[1:])
