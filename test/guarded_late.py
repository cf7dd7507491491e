#!/usr/bin/env python3
"""Draws sparse tables of 250,000 cells and up to eight levels each way, and publishes each in three parts.

Whenever the guard arrives, each request has to take under ten seconds, and tell no lone business more.
"""
import itertools
import random

from support.attackers import attack
from support.server import serving
from support.steps import exposed, guard, load, new_draft, publish
from support.tables import SHORTEST, bushy, levels, place, sparse_body


def draw_tree():
    return random.choice([levels(22, 477), levels(8, 60, 431), bushy(500, 4), bushy(500, 3), bushy(500, 2)])


def draw_part():
    count = random.choice([250, 400, 490, 500])
    positions = random.choice([range(count), range(500 - count, 500), random.sample(range(500), count)])
    return {random.choice(["regions", "industries"]): SHORTEST.codes(positions)}


def publish_in_parts(sam, olga, name):
    regions, industries = draw_tree(), draw_tree()
    share, counts = random.uniform(0.01, 0.08), random.choice([[1], [1, 1, 2, 3, 5, 9], [1, 5, 5, 5]])
    print(f"## {name}: {share:.3f} of the finest cells, with {counts} businesses")
    body = sparse_body(name, regions, industries, share, lambda: random.choice(counts))
    table = load(sam, body)
    loaded = olga.call("GET", f"/tables/{table}")["businesses"]
    shown = {(row, column) for row, column in itertools.product(range(500), repeat=2) if loaded[row][column] == 0}
    secret = {place(figure) for figure in body["figures"] if figure["businesses"] < 3}
    lone = [place(figure) for figure in body["figures"] if figure["businesses"] == 1]

    parts, unguarded = [draw_part(), draw_part(), {}], random.choice([0, 1, 1, 1, 2])
    for part in parts[:unguarded]:
        shown |= publish(sam, olga, new_draft(sam, table, **part))

    # Playing every business would take minutes, so this plays a few, and a few of those that are named.
    guard(olga, table)
    listed = exposed(olga, table)
    first_to_find = {cell: by for cell, by in listed if cell in secret}
    named = random.sample(sorted(first_to_find.items()), min(len(first_to_find), 5))
    players = {by for _, by in named} | set(random.sample(lone, 10))
    found = attack(regions, industries, secret, shown, players)
    assert found >= set(named) and all(first_to_find[cell] <= by for cell, by in found)

    for part in parts[unguarded:]:
        draft = new_draft(sam, table, **part)
        olga.call("GET", draft + "/leaks")
        shown |= publish(sam, olga, draft)

    assert exposed(olga, table) == listed
    assert attack(regions, industries, secret, shown, players) == found


with serving(seconds_per_request=10) as staff:
    for number in range(6):
        publish_in_parts(*staff, f"Table {number}")
