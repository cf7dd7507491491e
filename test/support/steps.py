"""What staff do on the way from a load to a release. A table goes by its id, and a draft by its path."""
from .tables import place, table_body


def load(sam, body):
    return sam.call("POST", "/tables", body)["id"]


def load_largest(sam, name, regions, industries, figure_at):
    """Loads a table of 250,000 cells, and checks that a copy of it is refused."""
    print(f"## {name}")
    body = table_body(name, regions, industries, figure_at)
    table = sam.call("POST", "/tables", body)
    assert table["cells"] == 250_000
    assert sam.call("POST", "/tables", body | {"name": "a copy"}, [409])["code"] == "already_loaded"
    return table["id"]


def new_draft(sam, table, **codes):
    """It has all of the table, unless it's given the codes of some `regions` or `industries`."""
    return f"/drafts/{sam.call('POST', '/drafts', {'table_id': table, 'title': 'A draft'} | codes)['id']}"


def protect(sam, draft):
    return sam.call("POST", draft + "/protection")


def approve(olga, draft, revision):
    """Returns the release's id."""
    return olga.call("POST", draft + "/approval", {"revision": revision}, [201])["release_id"]


def assert_refused_for_leaks(olga, draft, revision):
    assert olga.call("POST", draft + "/approval", {"revision": revision}, [409])["code"] == "leaks"


def public_sheet(client, release):
    return client.signed_out().call("GET", f"/releases/{release}")["sheet"]


def publish(sam, olga, draft):
    """Protects the draft and approves it. Returns the places that the release shows."""
    revision = protect(sam, draft)["revision"]
    assert olga.call("GET", draft + "/leaks")["leaks"] == []
    sheet = public_sheet(olga, approve(olga, draft, revision))
    return {
        (int(region["code"]), int(industry["code"]))
        for region, row in zip(sheet["regions"], sheet["figures"])
        for industry, value in zip(sheet["industries"], row)
        if value is not None
    }


def guard(olga, table):
    olga.call("POST", f"/tables/{table}/guard")


def exposed(olga, table):
    """Returns the place of each exposed figure, with that of the first business that has it."""
    return [(place(entry), place(entry["by"])) for entry in olga.call("GET", f"/tables/{table}/exposed")["exposed"]]
