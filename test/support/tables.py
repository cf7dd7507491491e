"""Makes up tables. A tree is a list of each category's parent, and a place is a region's and an industry's position."""
import dataclasses
import itertools
import random


def bushy(count, width):
    return [None] + [(at - 1) // width for at in range(1, count)]


def deep(count):
    return [None] + [(at - 1) // 2 * 2 for at in range(1, count)]


def levels(*counts):
    """A tree with this many categories at each level below the overall total."""
    tree, above = [None], range(1)
    for count in counts:
        tree += [above[at * len(above) // count] for at in range(count)]
        above = range(len(tree) - count, len(tree))
    return tree


def leaves(tree):
    return sorted(set(range(len(tree))) - set(tree))


@dataclasses.dataclass(frozen=True)
class Labels:
    """How a table's categories are written. A code is a position, padded with zeros."""
    code_length: int
    name_length: int

    def code(self, at):
        return str(at).zfill(self.code_length)

    def codes(self, positions):
        return [self.code(at) for at in positions]

    def cell(self, region, industry):
        return {"region": self.code(region), "industry": self.code(industry)}

    def categories(self, tree):
        name = "n" * self.name_length
        return [
            {"code": self.code(at), "name": name, "parent": None if parent is None else self.code(parent)}
            for at, parent in enumerate(tree)
        ]


LONGEST, SHORTEST = Labels(40, 200), Labels(1, 1)


def place(cell):
    return int(cell["region"]), int(cell["industry"])


def table_body(name, regions, industries, figure_at, labels=LONGEST):
    """`figure_at` returns the value and the count of businesses for each finest place, or None to leave it out."""
    return {
        "name": name,
        "min_businesses": 3,
        "regions": labels.categories(regions),
        "industries": labels.categories(industries),
        "figures": [
            labels.cell(*at) | {"value": figure[0], "businesses": figure[1]}
            for at in itertools.product(leaves(regions), leaves(industries))
            if (figure := figure_at(*at))
        ],
    }


def sparse_body(name, regions, industries, share, count_businesses):
    """An unguarded table with short codes, in which about this share of the finest cells have businesses."""
    def figure_at(*_):
        return (random.randrange(10**6), count_businesses()) if random.random() < share else None

    return table_body(name, regions, industries, figure_at, SHORTEST) | {"guarded": False}
