#!/usr/bin/env python3
"""With 20,000 lone businesses in a table of 250,000 cells, each request has to take under ten seconds."""
import random

from support.attackers import attack
from support.server import serving
from support.steps import assert_refused_for_leaks, exposed, guard, new_draft, protect, publish
from support.tables import LONGEST, bushy, leaves, levels, table_body


def load_with_lone_businesses(sam, name, regions, industries, guarded):
    """Returns the table's id, and the places of its lone businesses, whose figures alone are confidential."""
    print(f"## {name}")
    lone = set(random.sample([(row, column) for row in leaves(regions) for column in leaves(industries)], 20_000))
    body = table_body(name, regions, industries, lambda *at: (random.randrange(10**9), 1 if at in lone else 20))
    table = sam.call("POST", "/tables", body | {"guarded": guarded})
    assert (table["cells"], table["confidential_cells"]) == (250_000, 20_000)
    return table["id"], lone


def guard_from_the_start(sam, olga, name, regions, industries):
    table, lone = load_with_lone_businesses(sam, name, regions, industries, guarded=True)
    shown = publish(sam, olga, new_draft(sam, table))
    assert attack(regions, industries, lone, shown, lone) == set()
    assert exposed(olga, table) == []


def guard_after_a_release(sam, olga, regions, industries):
    table, lone = load_with_lone_businesses(sam, "guarded later", regions, industries, guarded=False)
    shown = publish(sam, olga, new_draft(sam, table, regions=LONGEST.codes(range(len(regions) // 2))))
    draft = new_draft(sam, table)
    revision = protect(sam, draft)["revision"]
    guard(olga, table)

    found = attack(regions, industries, lone, shown, lone)
    first_to_find = dict(sorted(found, reverse=True))
    assert found and exposed(olga, table) == sorted(first_to_find.items())

    leak = olga.call("GET", draft + "/leaks")["inside_leaks"][-1]
    query = "region={region}&industry={industry}&by_region={by[region]}&by_industry={by[industry]}".format(**leak)
    assert olga.call("GET", f"{draft}/steps?{query}")["steps"][-1]["value"] == leak["value"]
    assert_refused_for_leaks(olga, draft, revision)
    assert attack(regions, industries, lone, shown | publish(sam, olga, draft), lone) == found


with serving(seconds_per_request=10) as staff:
    nested = levels(7, 56, 436)
    guard_from_the_start(*staff, "nested", nested, nested)
    guard_after_a_release(*staff, nested, nested)
    guard_from_the_start(*staff, "flat", bushy(5000, 5000), bushy(50, 50))
