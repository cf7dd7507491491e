#!/usr/bin/env python3
"""With fifty of the largest tables loaded, another has to load within ten seconds."""
import os
import random
import subprocess

from support.server import serving
from support.steps import load, load_largest
from support.tables import bushy, table_body


def load_beside_fifty(sam):
    """Every table has the same codes and the most figures that it can, so there's the most to compare."""
    shape = bushy(5000, 5000), bushy(50, 50)
    at_random = lambda *at: (random.randrange(10**12), random.randrange(1, 1000))
    first = load_largest(sam, "the first of fifty", *shape, at_random)

    # Loading these one by one would take minutes.
    subprocess.run(["psql", os.environ["DATABASE_URL"], "-c", f"""
        insert into stat_table (name, min_businesses, regions, industries, figures, businesses, loaded_by)
        select 'number ' || n, min_businesses, regions, industries, figures, businesses, loaded_by
        from stat_table, generate_series(2, 50) n where id = {first}
    """], check=True)

    body = table_body("the next", *shape, at_random)
    last = load(sam.within(seconds=10), body)

    body["figures"][0]["value"] += 1
    refusal = sam.call("POST", "/tables", body | {"name": "corrected"}, [409])
    assert f"table {last} " in refusal["error"]


with serving(seconds_per_request=60) as (statistician, _):
    load_beside_fifty(statistician)
