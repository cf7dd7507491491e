#!/usr/bin/env python3
"""With 20,000 lone businesses in a table of 250,000 cells, each request has to take under ten seconds."""
import random

from largest import bushy, code, leaves, table_body
from support.server import serving


def levels(*counts):
    """A tree with this many categories at each level below the overall total."""
    tree, above = [None], range(1)
    for count in counts:
        tree += [above[at * len(above) // count] for at in range(count)]
        above = range(len(tree) - count, len(tree))
    return tree


def load(sam, name, regions, industries, guarded):
    """Returns the table's id, and the places of its lone businesses, whose figures alone are confidential."""
    print(f"## {name}")
    lone = set(random.sample([(row, column) for row in leaves(regions) for column in leaves(industries)], 20_000))
    body = table_body(name, regions, industries, lambda *at: (random.randrange(10**9), 1 if at in lone else 20))
    table = sam.call("POST", "/tables", body | {"guarded": guarded})
    assert (table["cells"], table["confidential_cells"]) == (250_000, 20_000)
    return table["id"], lone


def new_draft(sam, table, **part):
    return f"/drafts/{sam.call('POST', '/drafts', {'table_id': table, 'title': 'Lone'} | part)['id']}"


def publish(sam, olga, draft):
    """Returns the places that the release shows."""
    revision = sam.call("POST", draft + "/protection")["revision"]
    assert olga.call("GET", draft + "/leaks")["leaks"] == []
    release = olga.call("POST", draft + "/approval", {"revision": revision})["release_id"]
    sheet = olga.signed_out().call("GET", f"/releases/{release}")["sheet"]
    return {
        (int(region["code"]), int(industry["code"]))
        for region, row in zip(sheet["regions"], sheet["figures"])
        for industry, value in zip(sheet["industries"], row)
        if value is not None
    }


def attack(regions, industries, secret, shown, businesses):
    """Plays each of these lone businesses, and returns every pair of another's secret place and one that finds it."""
    def totals_of(row, column):
        down = [("down", whole, column) for whole in (row, regions[row]) if whole in has_rows]
        return down + [("across", row, whole) for whole in (column, industries[column]) if whole in has_columns]

    def learn(places):
        for place in places:
            for total in totals_of(*place):
                if place not in hidden[total]:
                    continue
                hidden[total].remove(place)
                if len(hidden[total]) == 1:
                    places += hidden[total]
        return places

    has_rows, has_columns, hidden = set(regions[1:]), set(industries[1:]), {}
    for place in {(row, column) for row in range(len(regions)) for column in range(len(industries))} - shown:
        for total in totals_of(*place):
            hidden.setdefault(total, set()).add(place)
    assert not secret & set(learn([min(places) for places in hidden.values() if len(places) == 1]))

    found = set()
    for business in businesses:
        learned = learn([business])
        found |= {(place, business) for place in learned if place in secret and place != business}
        for place in learned:
            for total in totals_of(*place):
                hidden[total].add(place)
    return found


def place(entry):
    return int(entry["region"]), int(entry["industry"])


def guard_from_the_start(sam, olga, name, regions, industries):
    table, lone = load(sam, name, regions, industries, guarded=True)
    shown = publish(sam, olga, new_draft(sam, table))
    assert attack(regions, industries, lone, shown, lone) == set()
    assert olga.call("GET", f"/tables/{table}/exposed")["exposed"] == []


def guard_after_a_release(sam, olga, regions, industries):
    table, lone = load(sam, "guarded later", regions, industries, guarded=False)
    shown = publish(sam, olga, new_draft(sam, table, regions=[code(at) for at in range(len(regions) // 2)]))
    draft = new_draft(sam, table)
    revision = sam.call("POST", draft + "/protection")["revision"]
    olga.call("POST", f"/tables/{table}/guard")

    found = attack(regions, industries, lone, shown, lone)
    first_to_find = dict(sorted(found, reverse=True))
    exposed = olga.call("GET", f"/tables/{table}/exposed")["exposed"]
    assert found and [(place(entry), place(entry["by"])) for entry in exposed] == sorted(first_to_find.items())

    leak = olga.call("GET", draft + "/leaks")["inside_leaks"][-1]
    query = "region={region}&industry={industry}&by_region={by[region]}&by_industry={by[industry]}".format(**leak)
    assert olga.call("GET", f"{draft}/steps?{query}")["steps"][-1]["value"] == leak["value"]
    assert olga.call("POST", draft + "/approval", {"revision": revision}, [409])["code"] == "leaks"
    assert attack(regions, industries, lone, shown | publish(sam, olga, draft), lone) == found


if __name__ == "__main__":
    with serving(seconds_per_request=10) as staff:
        nested = levels(7, 56, 436)
        guard_from_the_start(*staff, "nested", nested, nested)
        guard_after_a_release(*staff, nested, nested)
        guard_from_the_start(*staff, "flat", bushy(5000, 5000), bushy(50, 50))
