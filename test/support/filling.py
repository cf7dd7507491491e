"""Makes the largest requests, by repeating the items of one list."""
import itertools
import json

LARGE_REQUEST = 64 << 20
NEW_DRAFT = 4 << 20


def compact(value):
    return json.dumps(value, separators=(",", ":"))


def repeated(body, field, items, count):
    """Returns the body as bytes. Its `field` is a list of this length, which goes round and round the items."""
    before, after = compact(body | {field: "HERE"}).split('"HERE"')
    texts = itertools.islice(itertools.cycle([compact(item) for item in items]), count)
    return f"{before}[{','.join(texts)}]{after}".encode()


def filled(body, field, items, limit, extra=0):
    """The same, with as many as fit in `limit` bytes, and then `extra` more. The items have to be of one length."""
    room = limit - len(repeated(body, field, items, 1))
    return repeated(body, field, items, 1 + room // len(compact(items[0]) + ",") + extra)
