"""README.md's school, with its calls, their replies and checks that it comes to no harm."""
from support.server import Client

PLAN_ELM = {
    "call": "plan", "id": 1, "school": "elm", "max_changes": 2,
    "allowed": [{"band": "2.4", "channels": [1, 6, 11]},
                {"band": "5", "channels": [36, 40, 44, 48], "widths": [20, 40, 80]}],
    "points": [{"name": "office", "band": "2.4", "channel": 1, "load": 4, "pinned": True},
               {"name": "lab", "band": "2.4", "channel": 3, "load": 25},
               {"name": "hall", "band": "5", "channel": 42, "width": 80, "load": 90},
               {"name": "stage", "band": "5", "channel": 38, "width": 40, "load": 9}],
    "measurements": [{"point": "lab", "hears": "office", "dbm": -65},
                     {"point": "hall", "hears": "stage", "dbm": -55}],
}
SCORE_ELM = {"call": "score", "id": 2, "school": "elm", "point": "lab", "channel": 5}
LAB_6 = [{"point": "lab", "channel": 6, "width": 20}]
ELM_DONE = {"reply": "done", "id": 1, "before": 170800, "after": 0, "changed": 2, "not_allowed": []}
ELM_SCORED = {"reply": "scored", "id": 2, "before": 170800, "after": 161800,
              "objection": "not_allowed"}


def check_elm(replies, others):
    """The replies have to be elm's whole plan and these others."""
    plan = [reply for reply in replies if reply.get("id") == 1]
    assert [reply["reply"] for reply in plan] == ["opened", "cluster", "cluster", "done"], replies
    assert plan[-1] == ELM_DONE, plan
    assert [reply for reply in replies if reply not in plan] == others, replies


def start_with_elm(client):
    """Plans elm, and applies the lab's cluster."""
    assert client.ask(PLAN_ELM)[-1] == ELM_DONE
    client.ask({"call": "apply", "id": 2, "school": "elm", "changes": LAB_6})


def check_elm_is_kept(client):
    [status] = client.ask({"call": "status", "id": 2, "school": "elm"})
    assert status == {"reply": "status", "id": 2, "before": 170800, "after": 160000, "left": 1,
                      "changes": LAB_6}, status


def check_long_mistakes_cost_nothing(size):
    """None of these has an id to be refused under, whether or not there's memory to parse it."""
    def fill(start, item, end):
        return start + item * ((size - len(start + end)) // len(item)) + end

    lines = [fill(b'{"call":"plan","id":1,"points":[', b"1,", b"NaN]}"),
             fill(b'{"call":"plan","id":1,"points":[', b"{},", b"{}]"),
             fill(b'{"call":"plan","id":"1","school":"', b"x", b'"}'),
             fill(b'{"call":"plan","id":1,"school":"', b"\xe9", b'"}'),
             fill(b'{"call":"plan","id":1,"points":', b"[", b""),
             fill(b'{"', b"\\n", b'":1}'),
             b"{" + b",".join(b'"%07d":1' % at for at in range(size // 13)) + b"}"]
    with Client() as client:
        start_with_elm(client)
        for line in lines:
            client.send_bytes(line + b"\n")
            refusal = client.read()
            assert refusal["code"] == "invalid" and "id" not in refusal, (line[:40], refusal)
            check_elm_is_kept(client)
