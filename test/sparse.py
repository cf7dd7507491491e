#!/usr/bin/env python3
"""Sparse tables that are guarded after a release, where one lone business's chains reach most of the blanks."""
import itertools
import random

from largest import bushy, leaves
from lone import levels, new_draft, place
from support.server import serving


def categories(tree):
    return [
        {"code": str(at), "name": "n", "parent": None if parent is None else str(parent)}
        for at, parent in enumerate(tree)
    ]


def sparse_table(name, regions, industries, share, min_businesses, count_businesses):
    figures = [
        {"region": str(row), "industry": str(column), "value": random.randrange(10**6), "businesses": count_businesses()}
        for row, column in itertools.product(leaves(regions), leaves(industries))
        if random.random() < share
    ]
    return {
        "name": name,
        "min_businesses": min_businesses,
        "guarded": False,
        "regions": categories(regions),
        "industries": categories(industries),
        "figures": figures,
    }


def shallow():
    random.seed(3)
    tree = levels(8, 60, 431)
    return sparse_table("Shallow", tree, tree, 0.05, 3, lambda: random.choice([1, 1, 2, 3, 5, 9]))


def sparse():
    random.seed(1)
    return sparse_table("Sparse", bushy(500, 3), bushy(500, 3), 0.035, 2, lambda: 1)


def codes(positions):
    return [str(at) for at in positions]


def count_leaks(olga, draft):
    listed = olga.call("GET", draft + "/leaks")
    return len(listed["leaks"]), len(listed["inside_leaks"])


def protect(sam, draft):
    return sam.call("POST", draft + "/protection")["blanks_added"]


def approve(olga, draft, revision):
    olga.call("POST", draft + "/approval", {"revision": revision}, [201])


def exposed(olga, table):
    return [(place(entry), place(entry["by"])) for entry in olga.call("GET", f"/tables/{table}/exposed")["exposed"]]


def release_all_then_the_total(sam, olga, body, blanks, inside_leaks, first):
    print(f"## all of {body['name']}")
    table = sam.call("POST", "/tables", body)["id"]
    draft = new_draft(sam, table)
    assert protect(sam, draft) == blanks and count_leaks(olga, draft) == (0, inside_leaks)
    approve(olga, draft, 2)
    olga.call("POST", f"/tables/{table}/guard")
    found = exposed(olga, table)
    assert (len(found), found[0]) == (inside_leaks, first)

    draft = new_draft(sam, table, regions=["0"], industries=["0"])
    assert count_leaks(olga, draft) == (0, 0) and protect(sam, draft) == 0
    approve(olga, draft, 1)


def release_most_then_the_rest(sam, olga, body, first_blanks, exposed_count, leaks, later_blanks):
    print(f"## most of {body['name']}")

    # Doubling each figure changes no answer, and keeps this table from being a copy.
    doubled = [figure | {"value": 2 * figure["value"]} for figure in body["figures"]]
    table = sam.call("POST", "/tables", body | {"name": body["name"] + " again", "figures": doubled})["id"]
    draft = new_draft(sam, table, regions=codes(range(490)))
    assert protect(sam, draft) == first_blanks
    approve(olga, draft, 2)
    olga.call("POST", f"/tables/{table}/guard")
    found = exposed(olga, table)
    assert len(found) == exposed_count

    draft = new_draft(sam, table, regions=codes(range(490, 500)))
    assert count_leaks(olga, draft) == leaks and protect(sam, draft) == later_blanks
    approve(olga, draft, 2)
    assert exposed(olga, table) == found


if __name__ == "__main__":
    with serving(seconds_per_request=10) as staff:
        release_all_then_the_total(*staff, shallow(), 9_349, 12_619, ((1, 72), (70, 451)))
        release_all_then_the_total(*staff, sparse(), 5_784, 26_946, ((1, 212), (167, 176)))
        release_most_then_the_rest(*staff, shallow(), 9_193, 12_545, (12_452, 473), 166)
        release_most_then_the_rest(*staff, sparse(), 5_738, 26_908, (26_876, 120), 61)
