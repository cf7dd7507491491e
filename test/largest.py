#!/usr/bin/env python3
"""Takes the largest tables, in several shapes, and a long run of releases through the built program."""
import contextlib
import random

from support.server import serving


# A tree is a list of each category's parent.
def bushy(count, width):
    return [None] + [(at - 1) // width for at in range(1, count)]


def deep(count):
    return [None] + [(at - 1) // 2 * 2 for at in range(1, count)]


def code(at):
    return f"{at:040}"


def categories(tree):
    return [
        {"code": code(at), "name": "n" * 200, "parent": None if parent is None else code(parent)}
        for at, parent in enumerate(tree)
    ]


def leaves(tree):
    return sorted(set(range(len(tree))) - set(tree))


def assert_nothing_follows(regions, industries, figures):
    """Every total has no blank or several, so a reader can't take even one step."""
    for tree, lines in [(industries, figures), (regions, zip(*figures))]:
        for line in lines:
            blanks = [int(value is None) for value in line]
            for at in range(1, len(tree)):
                blanks[tree[at]] += line[at] is None
            assert all(blanks[parent] != 1 for parent in set(tree[1:]))


def table_body(name, regions, industries, figure_at):
    """`figure_at` returns the value and the count of businesses for each of the finest cells."""
    figures, columns = [], leaves(industries)
    for region in leaves(regions):
        for industry in columns:
            value, count = figure_at(region, industry)
            figures.append(cell(region, industry) | {"value": value, "businesses": count})
    return {
        "name": name,
        "min_businesses": 3,
        "regions": categories(regions),
        "industries": categories(industries),
        "figures": figures,
    }


def load(sam, name, regions, industries, figure_at):
    print(f"## {name}")
    body = table_body(name, regions, industries, figure_at)
    table = sam.call("POST", "/tables", body)
    assert table["cells"] == 250_000
    assert sam.call("POST", "/tables", body | {"name": "a copy"}, [409])["code"] == "already_loaded"
    return table["id"]


def cell(region, industry):
    return {"region": code(region), "industry": code(industry)}


def new_draft(sam, table):
    return f"/drafts/{sam.call('POST', '/drafts', {'table_id': table, 'title': 'Everything'})['id']}"


def explain_last_leak(olga, draft):
    leak = olga.call("GET", draft + "/leaks")["leaks"][-1]
    chain = olga.call("GET", f"{draft}/steps?region={leak['region']}&industry={leak['industry']}")
    assert chain["steps"][-1]["value"] == leak["value"]
    return chain["steps"]


def follow_longest_chain(sam, olga):
    """With every subtotal blank, the one confidential figure follows from all of the others."""
    regions, industries = deep(500), deep(500)
    rows, columns = set(leaves(regions)), set(leaves(industries))
    table = load(sam, "one chain", regions, industries, lambda *at: (10**9, 1 if at == (497, 497) else 20))
    draft = new_draft(sam, table)
    subtotals = [
        cell(region, industry)
        for region in range(500)
        for industry in range(500)
        if (region, industry) != (0, 0) and not (region in rows and industry in columns)
    ]
    sam.call("PUT", draft + "/blanks", {"cells": subtotals})
    assert len(olga.call("GET", draft)["blanks"]) == len(subtotals) + 1
    assert len(explain_last_leak(olga, draft)) > 60_000
    assert sam.call("POST", draft + "/protection")["blanks_added"] == 1
    sam.call("DELETE", f"/tables/{table}")


def publish(sam, olga, name, regions, industries, value_at):
    table = load(sam, name, regions, industries, lambda *at: (value_at(*at), 1 if random.random() < 0.002 else 20))
    loaded = olga.call("GET", f"/tables/{table}")
    draft = new_draft(sam, table)
    explain_last_leak(olga, draft)
    assert olga.call("POST", draft + "/approval", {"revision": 1}, [409])["code"] == "leaks"

    # The second release is protected against the first, and so can show nothing more.
    sheets = []
    for draft in [draft, new_draft(sam, table)]:
        protected = sam.call("POST", draft + "/protection")
        approved = olga.call("POST", draft + "/approval", {"revision": protected["revision"]})
        sheets.append(olga.signed_out().call("GET", f"/releases/{approved['release_id']}")["sheet"]["figures"])

    assert sheets[0] == sheets[1]
    assert_nothing_follows(regions, industries, sheets[0])
    for shown, values, counts in zip(sheets[0], loaded["values"], loaded["businesses"]):
        for figure, value, count in zip(shown, values, counts):
            assert figure is None or (figure == value and count >= 3)


def mark_everything(sam, olga):
    """Every finest figure is marked, so the load, the list of marks and the blanks are at their longest."""
    print("## all marked")
    regions, industries = bushy(500, 500), bushy(500, 500)
    body = table_body("all marked", regions, industries, lambda *at: (random.randrange(10**12), 10**9))
    for figure in body["figures"]:
        figure["confidential"] = True
    table = sam.call("POST", "/tables", body)
    assert table["confidential_cells"] == len(body["figures"])
    assert len(olga.call("GET", f"/tables/{table['id']}")["marked"]) == len(body["figures"])

    draft = new_draft(sam, table["id"])
    assert [blank["reason"] for blank in olga.call("GET", draft)["blanks"]] == ["marked"] * len(body["figures"])
    assert sam.call("POST", draft + "/protection")["blanks_added"] == 0
    olga.call("POST", draft + "/approval", {"revision": 1})


def outlast_many_releases(sam, olga):
    """The two figures that give a third away are released with a thousand others between them."""
    print("## many releases")
    figures = [cell(region, 0) | {"value": 70, "businesses": count} for region, count in [(1, 1), (2, 9), (3, 9)]]
    table = sam.call("POST", "/tables", {
        "name": "many releases",
        "min_businesses": 3,
        "regions": categories(bushy(4, 3)),
        "industries": categories([None]),
        "figures": figures,
    })

    def draft_of(region):
        body = {"table_id": table["id"], "title": "One figure", "regions": [code(region)]}
        return f"/drafts/{sam.call('POST', '/drafts', body)['id']}"

    with contextlib.redirect_stdout(None):
        ids = [
            olga.call("POST", draft_of(region) + "/approval", {"revision": 1})["release_id"]
            for region in [0] + [1] * 1000 + [2]
        ]

    draft = draft_of(3)
    [step] = explain_last_leak(olga, draft)
    assert [term.get("release") for term in step["terms"]] == [ids[0], ids[-1], None]
    assert olga.call("POST", draft + "/approval", {"revision": 1}, [409])["code"] == "leaks"


if __name__ == "__main__":
    with serving(seconds_per_request=60) as staff:
        at_random = lambda region, industry: random.randrange(10**9)
        in_order = lambda region, industry: 10**9 - region * 100 - industry
        publish(*staff, "bushy", bushy(500, 6), bushy(500, 4), at_random)
        publish(*staff, "flat and sorted", bushy(5000, 5000), bushy(50, 50), in_order)
        publish(*staff, "deep", deep(5000), deep(50), at_random)
        follow_longest_chain(*staff)
        mark_everything(*staff)
        outlast_many_releases(*staff)
