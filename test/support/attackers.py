"""Readers who try to work out a release's blanks. They share no code with the program."""


def assert_nothing_follows(regions, industries, figures):
    """Every total has no blank or several, so a reader can't take even one step."""
    for tree, lines in [(industries, figures), (regions, zip(*figures))]:
        for line in lines:
            blanks = [int(value is None) for value in line]
            for at in range(1, len(tree)):
                blanks[tree[at]] += line[at] is None
            assert all(blanks[parent] != 1 for parent in set(tree[1:]))


def attack(regions, industries, secret, shown, businesses):
    """Plays each of these lone businesses, and returns every pair of another's secret place and one that finds it."""
    def totals_of(row, column):
        down = [("down", whole, column) for whole in (row, regions[row]) if whole in has_rows]
        return down + [("across", row, whole) for whole in (column, industries[column]) if whole in has_columns]

    def learn(places):
        for place in places:
            for total in totals_of(*place):
                if place not in hidden[total]:
                    continue
                hidden[total].remove(place)
                if len(hidden[total]) == 1:
                    places += hidden[total]
        return places

    has_rows, has_columns, hidden = set(regions[1:]), set(industries[1:]), {}
    for place in {(row, column) for row in range(len(regions)) for column in range(len(industries))} - shown:
        for total in totals_of(*place):
            hidden.setdefault(total, set()).add(place)
    assert not secret & set(learn([min(places) for places in hidden.values() if len(places) == 1]))

    found = set()
    for business in businesses:
        learned = learn([business])
        found |= {(place, business) for place in learned if place in secret and place != business}
        for place in learned:
            for total in totals_of(*place):
                hidden[total].add(place)
    return found
