#!/usr/bin/env python3
# Times a thousand subscriptions to branches of a drawn tree in a full dig, and checks each listing.
import random
from collections import defaultdict

from broker import MAX_FINDS, fresh_broker, identify, label, subscribe_to_each


# Returns the lineage of each group, in the order of an outline.
def draw_tree(draw):
    lineages = [[]]
    for number in range(10_000):
        lineages.append([*draw.choice(lineages), f"g{number}"])
    return sorted(lineages[1:])


# README.md's rules, with a quorum of one.
def listing_for(branch, finds):
    def tally(group, opinions):
        support = sum(opinion[: len(group)] == group for opinion in opinions)
        against = sum(any(a != b for a, b in zip(opinion, group)) for opinion in opinions)
        return support, against

    def is_supported(group, opinions):
        support, against = tally(group, opinions)
        return support >= max(1, 2 * against)

    lines, count = [], 0
    for number, opinions in sorted(finds.items()):
        groups = [opinion[: depth + 1] for opinion in opinions for depth in range(len(opinion))]
        agreed = max((it for it in groups if is_supported(it, opinions)), key=len, default=["-"])
        if is_supported(branch, opinions):
            count += 1
            lines.append(f"ENTER {branch[-1]} {label(number)} {agreed[-1]} {count}")
        if all(tally(branch, opinions)):
            lines.append(f"DISPUTE {branch[-1]} {label(number)} {agreed[-1]} {count}")
    return [*lines, f"OK {count}"]


# The branches are of all shapes and sizes, and have finds that are agreed, disputed or both.
def follow_drawn_branches(draw, tree):
    opinions = [draw.choices(tree, k=draw.choice([1] * 8 + [2, 3])) for _ in range(MAX_FINDS)]
    for find in draw.sample(opinions, MAX_FINDS // 20):
        find.append(find[0][: draw.randint(1, len(find[0]))])
    identify(range(MAX_FINDS), lambda number: [opinion[-1] for opinion in opinions[number]])

    supported = defaultdict(dict)
    for number, find in enumerate(opinions):
        for opinion in find:
            for group in opinion:
                supported[group][number] = find
    branches = draw.sample(tree, 1_000)
    listings = {branch[-1]: listing_for(branch, supported[branch[-1]]) for branch in branches}
    subscribe_to_each("following 1,000 branches", listings)


draw = random.Random(1)
tree = draw_tree(draw)
with fresh_broker("".join(f"{' ' * len(it)}{it[-1]}\n" for it in tree), quorum=1):
    follow_drawn_branches(draw, tree)
