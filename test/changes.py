#!/usr/bin/env python3
"""Applies changes and plans again on the built server, during real searches."""
import json
import sys

sys.dont_write_bytecode = True
from support.elm import PLAN_ELM
from support.schools import ALLOWED, make_school, score
from support.server import Client, running_server


def apply(school, changes, **fields):
    return {"call": "apply", "id": 2, "school": school, "changes": changes, **fields}


def limit(school, max_changes):
    return {"call": "limit", "id": 4, "school": school, "max_changes": max_changes}


LAB_1 = [{"point": "lab", "channel": 1}]


def start_slow_elm(client):
    """Plans elm with a cluster that takes seconds. Returns the replies up to the lab's cluster."""
    wing = make_school(1, [("6", 300, 20)], 2000)
    school = {**PLAN_ELM, "max_changes": 2000, "allowed": PLAN_ELM["allowed"] + ALLOWED[2:],
              "points": PLAN_ELM["points"] + wing["points"],
              "measurements": PLAN_ELM["measurements"] + wing["measurements"]}
    client.send(school)
    seen = []
    while not seen or seen[-1].get("points") != ["lab"]:
        seen.append(client.read())
    return seen


def test_a_plan_goes_on_while_its_clusters_are_applied():
    with Client() as client:
        seen = start_slow_elm(client)
        client.send(apply("elm", LAB_1), apply("elm", seen[-1]["changes"]))
        seen += client.read_until_ended(1)
        assert [reply.get("code", "applied") for reply in seen if reply["id"] == 2] \
            == ["worse", "applied"], seen

        others = [reply for reply in seen if reply.get("points", ["lab"]) != ["lab"]]
        assert len(others) == 2, seen
        for cluster in others:
            [applied] = client.ask(apply("elm", cluster["changes"]))
            assert applied["reply"] == "applied", applied
        done = seen[-1]
        assert (applied["after"], applied["left"]) == (done["after"], 2000 - done["changed"])


def test_a_change_of_my_own_cancels_a_plan():
    with Client() as client:
        start_slow_elm(client)
        client.send(apply("elm", LAB_1, even_if_worse=True))
        *_, canceled, applied = client.read_until_ended(2)
        assert applied["reply"] == "applied", applied
        assert (canceled["id"], canceled["code"], applied["left"]) == (1, "canceled", 1999)
        [status] = client.ask({"call": "status", "id": 3, "school": "elm"})
        assert status["changes"] == [{"point": "lab", "channel": 1, "width": 20}]
        assert client.ask({"call": "replan", "id": 4, "school": "elm"})[-1]["reply"] == "done"


def plan_replies(seen):
    """Clusters may finish in any order."""
    return sorted((reply for reply in seen if reply["id"] == 1), key=json.dumps)


def test_a_plan_goes_on_under_a_limit_that_it_fits():
    with Client() as client:
        alone = start_slow_elm(client)
        alone += client.read_until_ended(1)
    changed = alone[-1]["changed"]

    for max_changes in (2500, changed):
        with Client() as client:
            seen = start_slow_elm(client)
            client.send(apply("elm", seen[-1]["changes"]))
            client.send(limit("elm", max_changes))
            seen += client.read_until_ended(1)
            assert [(reply["reply"], reply["left"]) for reply in seen if reply["id"] != 1] \
                == [("applied", 1999), ("limited", max_changes - 1)], seen
            assert plan_replies(seen) == plan_replies(alone)

            for cluster in seen:
                if cluster.get("points", ["lab"]) != ["lab"]:
                    [applied] = client.ask(apply("elm", cluster["changes"]))
                    assert applied["reply"] == "applied", applied
            assert (applied["after"], applied["left"]) == (seen[-1]["after"], max_changes - changed)


def test_a_plan_sends_no_cluster_over_a_lower_limit():
    with Client() as client:
        seen = start_slow_elm(client)
        client.send(limit("elm", 10))
        seen += client.read_until_ended(1)
        assert {"reply": "limited", "id": 4, "left": 10} in seen
        assert (seen[-1]["id"], seen[-1]["code"]) == (1, "canceled"), seen[-1]
        assert sum(len(reply.get("changes", [])) for reply in seen) <= 10
        done = client.ask({"call": "replan", "id": 3, "school": "elm"})[-1]
        assert done["changed"] == 10, done


def test_the_largest_school_is_changed_and_planned_again():
    """Every unpinned point is changed, so the replan has only free moves. Quick calls don't wait."""
    school = make_school(1, [("5", 2000, 47)], 1900)  # With long names, no more fit in a line.
    for point in school["points"]:
        point["name"] = point["name"].rjust(64, "x")
    for heard in school["measurements"]:
        heard.update(point=heard["point"].rjust(64, "x"), hears=heard["hears"].rjust(64, "x"))
    changes = [{"point": point["name"], "channel": 36, "width": 20}
               for point in school["points"] if not point["pinned"]]
    totals = {"id": 2, "before": score(school, []), "after": score(school, changes), "left": 0}
    call = apply(school["school"], changes, even_if_worse=True)
    with Client() as client:
        client.send(school, {**call, "call": "try"}, call)
        _, tried, canceled, applied = client.read_until_ended(1, 2, 2)
        assert (tried, applied) == ({"reply": "tried", **totals}, {"reply": "applied", **totals})
        assert canceled["code"] == "canceled"

        client.send({"call": "replan", "id": 3, "school": school["school"]})
        client.send({"call": "status", "id": 2, "school": school["school"]})
        _, status, cluster, done = client.read_until_ended(3)
        assert status == {"reply": "status", **totals, "changes": changes}
        assert done["after"] == score(school, changes + cluster["changes"]) < done["before"] / 4
        [applied] = client.ask(apply(school["school"], cluster["changes"]))
        assert (applied["after"], applied["left"]) == (done["after"], 0)

        [limited] = client.ask(limit(school["school"], 2**63 - 1))
        assert limited["left"] == 2**63 - 1 - len(changes)
        [refusal] = client.ask(limit(school["school"], len(changes) - 1))
        assert refusal["code"] == "over_limit"


with running_server():
    test_a_plan_goes_on_while_its_clusters_are_applied()
    test_a_change_of_my_own_cancels_a_plan()
    test_a_plan_goes_on_under_a_limit_that_it_fits()
    test_a_plan_sends_no_cluster_over_a_lower_limit()
    test_the_largest_school_is_changed_and_planned_again()
