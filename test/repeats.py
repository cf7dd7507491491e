#!/usr/bin/env python3
"""The largest requests, filled with one short item, since those take the most memory for their size."""
from support.filling import LARGE_REQUEST, NEW_DRAFT, filled, repeated
from support.server import serving
from support.steps import load, new_draft


def flat():
    """An overall total A with 499 parts, one of which is B."""
    return [{"code": "A", "name": "A"}] + [
        {"code": code, "name": "n", "parent": "A"} for code in ["B"] + [str(at) for at in range(498)]
    ]


def repeat_a_blank(sam, draft):
    body = repeated({}, "cells", [{"region": "B", "industry": "B"}], 2_236_961)
    assert sam.call("PUT", draft + "/blanks", body)["revision"] == 2
    assert [(blank["region"], blank["industry"]) for blank in sam.call("GET", draft)["blanks"]] == [("B", "B")]


def repeat_a_region(sam):
    sam.call("POST", "/drafts", repeated({"table_id": 1, "title": "t"}, "regions", ["B"], 16_000_000), [413])
    assert len(sam.call("GET", "/drafts")["items"]) == 1


def fill_every_list(sam, draft):
    """Each list that a large request has is filled to the limit, with its shortest good item and with a bad one."""
    total, cell = {"code": "A", "name": "A"}, {"region": "B", "industry": "B"}
    figure = {"region": "A", "industry": "A", "value": 0, "businesses": 0}
    table = {"name": "t", "min_businesses": 2, "regions": [total], "industries": [total], "figures": []}
    for method, path, limit, rest, field, item, status in [
        ("POST", "/tables", LARGE_REQUEST, table, "regions", total, 400),
        ("POST", "/tables", LARGE_REQUEST, table, "industries", total, 400),
        ("POST", "/tables", LARGE_REQUEST, table, "figures", figure, 400),
        ("POST", "/tables", LARGE_REQUEST, table, "separate_from", 1, 400),
        ("POST", "/drafts", NEW_DRAFT, {"table_id": 1, "title": "t"}, "regions", "B", 400),
        ("POST", "/drafts", NEW_DRAFT, {"table_id": 1, "title": "t"}, "industries", "B", 400),
        ("PUT", draft + "/blanks", LARGE_REQUEST, {}, "cells", cell, 200),
        ("POST", "/tables/1/marks", LARGE_REQUEST, {}, "cells", cell, 200),
    ]:
        print(f"## {field}")
        sam.call(method, path, filled(rest, field, [item], limit), [status])
        sam.call(method, path, filled(rest, field, [{}], limit), [400])
        sam.call(method, path, filled(rest, field, [{}], limit, extra=1), [413])


def draft_the_longest_codes(sam):
    """JSON takes twelve bytes for each character of these, so this is the largest valid draft."""
    codes = [chr(0x10000 + at) * 40 for at in range(5000)]
    tree = [{"code": code, "name": "n", "parent": codes[0] if at else None} for at, code in enumerate(codes)]
    body = {"name": "Long", "min_businesses": 2, "regions": tree, "industries": tree[:50], "figures": []}
    table = load(sam, body)
    sam.call("POST", "/drafts", {"table_id": table, "title": codes[0] * 5, "regions": codes, "industries": codes[:50]})


with serving(seconds_per_request=10) as (statistician, _):
    one_figure = [{"region": "B", "industry": "B", "value": 5, "businesses": 9}]
    loaded = {"name": "Flat", "min_businesses": 3, "regions": flat(), "industries": flat(), "figures": one_figure}
    everything = new_draft(statistician, load(statistician, loaded))
    repeat_a_blank(statistician, everything)
    repeat_a_region(statistician)
    fill_every_list(statistician, everything)
    draft_the_longest_codes(statistician)
