#!/usr/bin/env python3
"""Takes the largest tables, in several shapes, and a long run of releases through the built program."""
import contextlib
import random

from support.attackers import assert_nothing_follows
from support.server import serving
from support.steps import approve, assert_refused_for_leaks, load, load_largest, new_draft, protect, public_sheet
from support.tables import LONGEST, bushy, deep, leaves, table_body


def explain_last_leak(olga, draft):
    leak = olga.call("GET", draft + "/leaks")["leaks"][-1]
    chain = olga.call("GET", f"{draft}/steps?region={leak['region']}&industry={leak['industry']}")
    assert chain["steps"][-1]["value"] == leak["value"]
    return chain["steps"]


def follow_longest_chain(sam, olga):
    """With every subtotal blank, the one confidential figure follows from all of the others."""
    regions, industries = deep(500), deep(500)
    rows, columns = set(leaves(regions)), set(leaves(industries))
    table = load_largest(sam, "one chain", regions, industries, lambda *at: (10**9, 1 if at == (497, 497) else 20))
    draft = new_draft(sam, table)
    subtotals = [
        LONGEST.cell(region, industry)
        for region in range(500)
        for industry in range(500)
        if (region, industry) != (0, 0) and not (region in rows and industry in columns)
    ]
    sam.call("PUT", draft + "/blanks", {"cells": subtotals})
    assert len(olga.call("GET", draft)["blanks"]) == len(subtotals) + 1
    assert len(explain_last_leak(olga, draft)) > 60_000
    assert protect(sam, draft)["blanks_added"] == 1
    sam.call("DELETE", f"/tables/{table}")


def release_twice(sam, olga, name, regions, industries, value_at):
    figure_at = lambda *at: (value_at(*at), 1 if random.random() < 0.002 else 20)
    table = load_largest(sam, name, regions, industries, figure_at)
    loaded = olga.call("GET", f"/tables/{table}")
    draft = new_draft(sam, table)
    explain_last_leak(olga, draft)
    assert_refused_for_leaks(olga, draft, 1)

    # The second release is protected against the first, and so can show nothing more.
    sheets = []
    for draft in [draft, new_draft(sam, table)]:
        release = approve(olga, draft, protect(sam, draft)["revision"])
        sheets.append(public_sheet(olga, release)["figures"])

    assert sheets[0] == sheets[1]
    assert_nothing_follows(regions, industries, sheets[0])
    for shown, values, counts in zip(sheets[0], loaded["values"], loaded["businesses"]):
        for figure, value, count in zip(shown, values, counts):
            assert figure is None or (figure == value and count >= 3)


def mark_everything(sam, olga):
    """Every finest figure is marked, so the load, the list of marks and the blanks are at their longest."""
    print("## all marked")
    regions, industries = bushy(500, 500), bushy(500, 500)
    body = table_body("all marked", regions, industries, lambda *at: (random.randrange(10**12), 10**9))
    for figure in body["figures"]:
        figure["confidential"] = True
    table = sam.call("POST", "/tables", body)
    assert table["confidential_cells"] == len(body["figures"])
    assert len(olga.call("GET", f"/tables/{table['id']}")["marked"]) == len(body["figures"])

    draft = new_draft(sam, table["id"])
    assert [blank["reason"] for blank in olga.call("GET", draft)["blanks"]] == ["marked"] * len(body["figures"])
    assert protect(sam, draft)["blanks_added"] == 0
    approve(olga, draft, 1)


def outlast_many_releases(sam, olga):
    """The two figures that give a third away are released with a thousand others between them."""
    print("## many releases")
    table = load(sam, table_body("many releases", bushy(4, 3), [None], lambda region, _: (70, 1 if region == 1 else 9)))
    with contextlib.redirect_stdout(None):
        ids = [
            approve(olga, new_draft(sam, table, regions=[LONGEST.code(region)]), 1)
            for region in [0] + [1] * 1000 + [2]
        ]

    draft = new_draft(sam, table, regions=[LONGEST.code(3)])
    [step] = explain_last_leak(olga, draft)
    assert [term.get("release") for term in step["terms"]] == [ids[0], ids[-1], None]
    assert_refused_for_leaks(olga, draft, 1)


with serving(seconds_per_request=60) as staff:
    at_random = lambda region, industry: random.randrange(10**9)
    in_order = lambda region, industry: 10**9 - region * 100 - industry
    release_twice(*staff, "bushy", bushy(500, 6), bushy(500, 4), at_random)
    release_twice(*staff, "flat and sorted", bushy(5000, 5000), bushy(50, 50), in_order)
    release_twice(*staff, "deep", deep(5000), deep(50), at_random)
    follow_longest_chain(*staff)
    mark_everything(*staff)
    outlast_many_releases(*staff)
