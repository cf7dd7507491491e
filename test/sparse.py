#!/usr/bin/env python3
"""Sparse tables that are guarded after a release, where one lone business's chains reach most of the blanks."""
import random

from support.server import serving
from support.steps import approve, exposed, guard, load, new_draft, protect
from support.tables import SHORTEST, bushy, levels, sparse_body


def shallow():
    random.seed(3)
    tree = levels(8, 60, 431)
    return sparse_body("Shallow", tree, tree, 0.05, lambda: random.choice([1, 1, 2, 3, 5, 9]))


def sparse():
    random.seed(1)
    return sparse_body("Sparse", bushy(500, 3), bushy(500, 3), 0.035, lambda: 1) | {"min_businesses": 2}


def count_leaks(olga, draft):
    listed = olga.call("GET", draft + "/leaks")
    return len(listed["leaks"]), len(listed["inside_leaks"])


def release_all_then_the_total(sam, olga, body, blanks, inside_leaks, first):
    print(f"## all of {body['name']}")
    table = load(sam, body)
    draft = new_draft(sam, table)
    assert protect(sam, draft)["blanks_added"] == blanks and count_leaks(olga, draft) == (0, inside_leaks)
    approve(olga, draft, 2)
    guard(olga, table)
    found = exposed(olga, table)
    assert (len(found), found[0]) == (inside_leaks, first)

    draft = new_draft(sam, table, regions=["0"], industries=["0"])
    assert count_leaks(olga, draft) == (0, 0) and protect(sam, draft)["blanks_added"] == 0
    approve(olga, draft, 1)


def release_most_then_the_rest(sam, olga, body, first_blanks, exposed_count, leaks, later_blanks):
    print(f"## most of {body['name']}")

    # Doubling each figure changes no answer, and keeps this table from being a copy.
    doubled = [figure | {"value": 2 * figure["value"]} for figure in body["figures"]]
    table = load(sam, body | {"name": body["name"] + " again", "figures": doubled})
    draft = new_draft(sam, table, regions=SHORTEST.codes(range(490)))
    assert protect(sam, draft)["blanks_added"] == first_blanks
    approve(olga, draft, 2)
    guard(olga, table)
    found = exposed(olga, table)
    assert len(found) == exposed_count

    draft = new_draft(sam, table, regions=SHORTEST.codes(range(490, 500)))
    assert count_leaks(olga, draft) == leaks and protect(sam, draft)["blanks_added"] == later_blanks
    approve(olga, draft, 2)
    assert exposed(olga, table) == found


with serving(seconds_per_request=10) as staff:
    release_all_then_the_total(*staff, shallow(), 9_349, 12_619, ((1, 72), (70, 451)))
    release_all_then_the_total(*staff, sparse(), 5_784, 26_946, ((1, 212), (167, 176)))
    release_most_then_the_rest(*staff, shallow(), 9_193, 12_545, (12_452, 473), 166)
    release_most_then_the_rest(*staff, sparse(), 5_738, 26_908, (26_876, 120), 61)
