#!/usr/bin/env python3
"""The largest requests, filled with one short item, since those take the most memory for their size."""
from largest import new_draft, serving
from lone import call


def flat():
    """An overall total A with 499 parts, one of which is B."""
    return [{"code": "A", "name": "A"}] + [
        {"code": code, "name": "n", "parent": "A"} for code in ["B"] + [str(at) for at in range(498)]
    ]


def repeated(before, item, count, after):
    return (before + "[" + (item + ",") * (count - 1) + item + "]" + after).encode()


def repeat_a_blank(sam, draft):
    body = repeated('{"cells":', '{"region":"B","industry":"B"}', 2_236_961, "}")
    assert call(sam, "PUT", draft + "/blanks", body)["revision"] == 2
    assert [(blank["region"], blank["industry"]) for blank in call(sam, "GET", draft)["blanks"]] == [("B", "B")]


def repeat_a_region(sam):
    call(sam, "POST", "/drafts", repeated('{"table_id":1,"title":"t","regions":', '"B"', 16_000_000, "}"), [413])
    assert len(call(sam, "GET", "/drafts")["items"]) == 1


with serving() as (statistician, officer):
    figure = {"region": "B", "industry": "B", "value": 5, "businesses": 9}
    table = {"name": "Flat", "min_businesses": 3, "regions": flat(), "industries": flat(), "figures": [figure]}
    repeat_a_blank(statistician, new_draft(statistician, call(statistician, "POST", "/tables", table)["id"]))
    repeat_a_region(statistician)
