#!/usr/bin/env python3
"""Takes the largest requests to mark figures through the built program, and races small ones."""
import contextlib
import json
import random
from concurrent.futures import ThreadPoolExecutor

from support.filling import LARGE_REQUEST, filled
from support.server import Client, serving
from support.steps import approve, load, load_largest, new_draft, protect
from support.tables import LONGEST, bushy, table_body


def draft_one_figure(sam, table, region, industry):
    return new_draft(sam, table, regions=[LONGEST.code(region)], industries=[LONGEST.code(industry)])


def mark_every_cell(sam, olga):
    """Every cell is checked against a release of the overall total, and then all the others are marked."""
    table = load_largest(sam, "marked later", bushy(500, 6), bushy(500, 4), lambda *at: (random.randrange(10**9), 20))
    approve(olga, draft_one_figure(sam, table, 0, 0), 1)
    draft, path = new_draft(sam, table), f"/tables/{table}/marks"
    cells = [LONGEST.cell(region, industry) for region in range(500) for industry in range(500)]
    assert sam.call("POST", path, {"cells": cells[::-1]}, [409])["field"] == "cells[249999]"

    for body in [filled({}, "cells", cells[1:], LARGE_REQUEST), {"cells": cells[1:]}, {"cells": []}]:
        assert sam.call("POST", path, body)["marked"] == cells[1:]

    assert [blank["reason"] for blank in olga.call("GET", draft)["blanks"]] == ["marked"] * len(cells[1:])
    assert protect(sam, draft)["blanks_added"] == 0
    approve(olga, draft, 2)


def repeat_one_cell(sam):
    """With the shortest codes, the largest request has the most cells, and so takes the most memory."""
    body = table_body("short codes", bushy(500, 6), bushy(500, 4), lambda *at: (random.randrange(10**9), 20))
    table = load(sam, json.loads(json.dumps(body).replace(LONGEST.code(0), "0")))
    total = {"region": "0", "industry": "0"}
    request = filled({}, "cells", [total], LARGE_REQUEST)
    assert sam.call("POST", f"/tables/{table}/marks", request)["marked"] == [total]


def load_column(sam, name, count):
    """A table of one industry, with this many regions below the total."""
    body = table_body(name, bushy(count + 1, count), [None], lambda *at: (random.randrange(10**9), 20))
    return load(sam, body)


def race_marks(sam, pool):
    table = load_column(sam, "many marks", 40)
    draft, cells = new_draft(sam, table), [LONGEST.cell(region, 0) for region in range(1, 41)]
    list(pool.map(lambda one: sam.call("POST", f"/tables/{table}/marks", {"cells": [one]}), cells))
    assert sam.call("GET", f"/tables/{table}")["marked"] == cells
    assert sam.call("GET", draft)["revision"] == 41


def race_approvals(sam, olga, pool):
    table = load_column(sam, "marks and approvals", 100)
    for region in range(1, 101):
        replies = pool.map(lambda request: Client.call(*request), [
            (olga, "POST", draft_one_figure(sam, table, region, 0) + "/approval", {"revision": 1}, [201, 409]),
            (sam, "POST", f"/tables/{table}/marks", {"cells": [LONGEST.cell(region, 0)]}, [200, 409]),
        ][:: random.choice([1, -1])])
        assert {reply.get("code") for reply in replies} in [{None, "draft_changed"}, {None, "already_known"}]


with serving(seconds_per_request=60) as (statistician, officer), ThreadPoolExecutor(40) as threads:
    mark_every_cell(statistician, officer)
    repeat_one_cell(statistician)
    with contextlib.redirect_stdout(None):
        race_marks(statistician, threads)
        race_approvals(statistician, officer, threads)
