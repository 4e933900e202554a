"""Makes schools of any size, and checks their plans.

The measure and the rules are written from README.md's words, with none of the server's code.
"""
import random

ALLOWED = [
    {"band": "2.4", "channels": [1, 6, 11], "widths": [20]},
    {"band": "5", "channels": [36, 40, 44, 48, 149, 153, 157, 161], "widths": [20, 40, 80]},
    {"band": "6", "channels": list(range(1, 234, 4)), "widths": [20, 40, 80, 160]},
]
STARTS = {"2.4": [(1, 20), (3, 20), (6, 40)], "5": [(42, 80), (54, 40)], "6": [(15, 160), (39, 80)]}


def make_school(call_id, wings, max_changes):
    """Each wing is (band, number of points, how many others each of them hears)."""
    rng = random.Random(call_id)
    points, measurements = [], []
    for wing, (band, size, heard) in enumerate(wings):
        for at in range(size):
            channel, width = rng.choice(STARTS[band])
            points.append({"name": f"{wing}-{at}", "band": band, "channel": channel, "width": width,
                           "load": rng.randrange(35), "pinned": at % 20 == 19})
            measurements += [{"point": f"{wing}-{at}", "hears": f"{wing}-{(at + step) % size}",
                              "dbm": rng.randrange(-94, -40)} for step in range(1, heard + 1)]
    return {"call": "plan", "id": call_id, "school": f"school {call_id}", "allowed": ALLOWED,
            "max_changes": max_changes, "points": points, "measurements": measurements}


def score(school, changes):
    points = {point["name"]: dict(point) for point in school["points"]}
    for change in changes:
        points[change["point"]].update(channel=change["channel"], width=change["width"])
    for point in points.values():
        reach = point["width"] // 2 + (point["band"] == "2.4")
        point["edges"] = (5 * point["channel"] - reach, 5 * point["channel"] + reach)

    total = 0
    for measurement in school["measurements"]:
        a, b = points[measurement["point"]], points[measurement["hears"]]
        shared = min(a["edges"][1], b["edges"][1]) - max(a["edges"][0], b["edges"][0])
        if a["band"] == b["band"] and shared > 0:
            total += max(measurement["dbm"] + 95, 0) * (1 + a["load"] + b["load"]) * shared
    return total


def check_plan(school, replies):
    opened, *clusters, done = [reply for reply in replies if reply["id"] == school["id"]]
    assert (opened["reply"], done["reply"]) == ("opened", "done"), (opened, done)
    assert opened["clusters"] == len(clusters)

    unpinned = {point["name"]: point for point in school["points"] if not point["pinned"]}
    assert sorted(name for cluster in clusters for name in cluster["points"]) == sorted(unpinned)
    changes = [change for cluster in clusters for change in cluster["changes"]]
    assert len(changes) == done["changed"] <= school["max_changes"]
    for change in changes:
        band = unpinned[change["point"]]["band"]
        [allowed] = [each for each in ALLOWED if each["band"] == band]
        reach = change["width"] // 10 - 2
        parts = range(change["channel"] - reach, change["channel"] + reach + 1, 4)
        assert change["width"] in allowed["widths"] and set(parts) <= set(allowed["channels"])

    assert opened["score"] == done["before"] == score(school, [])
    assert done["after"] == score(school, changes) < done["before"]
    gains = [cluster["before"] - cluster["after"] for cluster in clusters]
    assert min(gains) >= 0 and sum(gains) == done["before"] - done["after"]
