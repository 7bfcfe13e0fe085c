"""Prints a large story to time `knows` on. Usage: stories.py SHAPE [SEED]"""
import random
import sys

SCENES, FACTS, CHAPTER = 100_000, 20_000, 100

WORDS = """the a miller inn road you she he they night wheel flour key door lantern says looks
waits turns cold old quiet under behind toward never again nobody village constable rain and of in
was has smoke bridge letter whispers slowly coat stairs river bell""".split()


def words(rng, low, high):
    return " ".join(rng.choices(WORDS, k=rng.randint(low, high))).capitalize()


def chapters(rng, scene):
    """Chapters that branch and rejoin. Every other one has loops back to its hub."""
    hub = scene - scene % CHAPTER
    if scene == SCENES - 1:
        return []
    ahead = [scene + 1] + [scene + rng.randint(2, 8) for _ in range(rng.randint(1, 2))]
    targets = [min(target, hub + CHAPTER, SCENES - 1) for target in ahead]
    if hub // CHAPTER % 2 and rng.random() < 0.15:
        targets[-1] = hub
    return targets


def one_loop(rng, scene):
    """The same, but the ending starts the game again."""
    return chapters(rng, scene) or [0]


def crossing(rng, scene):
    """Branches that cross, but never all rejoin."""
    if scene == 0:
        return list(range(1, 101))
    row = (scene - 1) // 100 + 1
    return [t for t in rng.sample(range(row * 100 + 1, row * 100 + 101), 3) if t < SCENES]


def grid(_, scene):
    """Rooms with doors both ways."""
    x, y = scene % 400, scene // 400
    doors = [(x + 1, y), (x - 1, y), (x, y + 1), (x, y - 1)]
    return [y * 400 + x for x, y in doors if 0 <= x < 400 and 0 <= y < SCENES // 400]


def tangle(rng, _):
    """Choices that lead anywhere."""
    return [rng.randrange(SCENES) for _ in range(rng.randint(2, 3))]


SHAPES = {shape.__name__: shape for shape in [chapters, one_loop, crossing, grid, tangle]}


def main(shape, seed="1"):
    rng = random.Random(seed)
    reveals = [[] for _ in range(SCENES)]
    for fact in range(FACTS):
        home = rng.randrange(SCENES)
        is_far = rng.random() < 0.1
        for _ in range(rng.randint(2, 3)):
            scene = rng.randrange(SCENES) if is_far else min(home + rng.randrange(12), SCENES - 1)
            reveals[scene].append(f"fact_{fact}")

    for scene in range(SCENES):
        lines = [words(rng, 4, 12) + "." for _ in range(rng.randint(5, 9))]
        for fact in reveals[scene]:
            lines[rng.randrange(len(lines))] += f"\n  + {fact}"
        lines += [f"-> scene_{t}: {words(rng, 2, 5)}" for t in SHAPES[shape](rng, scene)]
        print(f"== scene_{scene}", *lines, "", sep="\n")


main(*sys.argv[1:])
