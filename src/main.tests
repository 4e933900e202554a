// These tests run the real main on a simulated network and clock.
import format
import json
import random { Rng }
import tasks
import server/scenarios { checkpoint, close, send_sigterm, wait, write_bytes }
import ./protocol
import ./samples
import ./scenes/client {
  applied, apply, changes, close_school, code_of, even_if_worse, exchange, keeping, limit, limited,
  message_of, outline, receive, replan, score, send, status, status_of, totals, try_changes,
}
import ./scenes/schools {
  allowing, has_just_lab_changed, open_elm_with_both_changes, open_elm_with_lab_changed,
  open_oak_with_b_changed, plan_ash, plan_elm, plan_empty, plan_fir, plan_large, plan_oak,
  status_with_both_changes,
}

with scenarios

fn with_server(scenario: fn()) {
  scenarios.run(main, settings: ["--listen", "127.0.0.1:8090"], scenario)
}

test "a plan call streams each cluster, and then the totals" {
  with_server(() => {
    expect send("a", plan_fir(1)) == [
      `{"reply":"opened","id":1,"score":10800,"clusters":1}`,
      `{"reply":"cluster","id":1,"points":["lab"],"before":10800,"after":0,`
        + `"changes":[{"point":"lab","channel":6,"width":20}]}`,
      `{"reply":"done","id":1,"before":10800,"after":0,"changed":1,"not_allowed":[]}`,
    ]
  })
}

test "a plan names the points that it leaves on channels that aren't allowed" {
  with_server(() => {
    replies = send("a", plan_fir(1, max_changes: 0))
    expect replies[2]
      == `{"reply":"done","id":1,"before":10800,"after":10800,"changed":0,"not_allowed":["lab"]}`
  })
}

test "a pinned point isn't named, even on a channel that isn't allowed" {
  with_server(() => {
    replies = send("a", plan_fir(1).replace("[1,6]", "[11]"))
    expect replies[2]
      == `{"reply":"done","id":1,"before":10800,"after":0,"changed":1,"not_allowed":[]}`
  })
}

test "no change is set aside for points whose band has nothing else allowed" {
  with_server(() => {
    also_36 = plan_ash.replace("[1,6]}", `[1,6]},{"band":"5","channels":[36]}`)
    for (call, not_allowed) in [(plan_ash, `["x","y"]`), (also_36[..], "[]")] {
      expect send("a", call).sorted() == [
        `{"reply":"cluster","id":1,"points":["a","b","d"],"before":1320,"after":0,"changes":[`
          + `{"point":"a","channel":6,"width":20},{"point":"b","channel":6,"width":20}]}`,
        `{"reply":"cluster","id":1,"points":["x","y"],"before":48800,"after":48800,"changes":[]}`,
        `{"reply":"done","id":1,"before":50120,"after":48800,"changed":2,"not_allowed":`
          + "{not_allowed}}",
        `{"reply":"opened","id":1,"score":50120,"clusters":2}`,
      ]
    }
  })
}

test "a single change goes to the point that gains most by itself" {
  with_server(() => {
    replies = send("a", plan_ash.replace(`"max_changes":2`, `"max_changes":1`))
    expect replies.any(
      reply => reply.ends_with(`"changes":[{"point":"d","channel":6,"width":20}]}`)
    )
    expect replies[3]
      == `{"reply":"done","id":1,"before":50120,"after":49020,"changed":1,"not_allowed":["x","y"]}`
  })
}

test "a school with no points is done at once" {
  with_server(() => {
    expect send("a", plan_empty("pine")) == [
      `{"reply":"opened","id":1,"score":0,"clusters":0}`,
      `{"reply":"done","id":1,"before":0,"after":0,"changed":0,"not_allowed":[]}`,
    ]
  })
}

test "a quick call scores one change, and says if no plan could make it" {
  with_server(() => {
    expect send("a", plan_fir(1))[0] == `{"reply":"opened","id":1,"score":10800,"clusters":1}`
    expect send("a", score("fir", "lab", 6))
      == [`{"reply":"scored","id":9,"before":10800,"after":0}`]
    expect send("a", score("fir", "lab", 2))
      == [`{"reply":"scored","id":9,"before":10800,"after":15300,"objection":"not_allowed"}`]
    expect send("a", score("fir", "office", 6))
      == [`{"reply":"scored","id":9,"before":10800,"after":6300,"objection":"pinned"}`]
    expect send("a", score("fir", "lab", 14))[0].contains(`"code":"invalid"`)
    expect send("a", score("fir", "gym", 6))[0].contains("no point is named gym")
  })
}

test "a quick call scores the width that it names, or else the point's own" {
  with_server(() => {
    _ = send(
      "a",
      `{"call":"plan","id":1,"school":"pine","max_changes":0,"allowed":[],"points":[`
        + `{"name":"hall","band":"6","channel":15,"width":160},`
        + `{"name":"stage","band":"6","channel":47,"width":160}],`
        + `"measurements":[{"point":"hall","hears":"stage","dbm":-94}]}`,
    )

    // Each MHz that the two share adds 1.
    for (channel, width) in [(1, 20), (3, 40), (7, 80), (15, 160)] {
      call = score("pine", "stage", channel).replace("}", `,"width":` + "{width}}")
      expect send("a", call)[0].contains(`"before":0,"after":` + "{width},")
    }

    expect send("a", score("pine", "stage", 15))[0].contains(`"before":0,"after":160,`)
  })
}

test "a quick call is answered while a plan is being made" {
  with_server(() => {
    expect outline(send("a", "{plan_fir(1)}\n{score("fir", "lab", 6)}"))
      == ["opened 1", "scored 9", "cluster 1", "done 1"]
  })
}

test "closing a school cancels its plan and forgets it" {
  with_server(() => {
    replies = send("a", "{plan_fir(1)}\n{close_school("fir")}")
    expect outline(replies) == ["opened 1", "error 1", "closed 5"]
    expect replies[1].contains(`"code":"canceled"`)
    expect send("a", score("fir", "lab", 6))[0].contains(`"code":"unknown_school"`)
    expect send("a", close_school("fir"))[0].contains(`"code":"unknown_school"`)
  })
}

test "a school that's sent again gets nothing from its earlier plan" {
  with_server(() => {
    replies = send("a", "{plan_fir(1)}\n{plan_fir(2, max_changes: 0)}")
    expect outline(replies) == ["opened 1", "error 1", "opened 2", "cluster 2", "done 2"]
    expect replies[4].contains(`"changed":0`)
  })
}

test "a plan call that's refused leaves the earlier school open, and its plan running" {
  with_server(() => {
    // The first is refused as it's parsed, and the second as its school is checked.
    for mistake in [`"channel":0`, `"channel":14`] {
      replies = send("a", "{plan_fir(1)}\n{plan_fir(2).replace(`"channel":3`, mistake)}")
      expect outline(replies) == ["opened 1", "error 2", "cluster 1", "done 1"]
      expect replies[1].contains(`"code":"invalid"`)
      expect send("a", score("fir", "lab", 6))
        == [`{"reply":"scored","id":9,"before":10800,"after":0}`]
    }
  })
}

test "clients that plan several schools at once get the plans that they'd get alone" {
  with_server(() => {
    calls = List.filled_by(3, i => protocol.Call.plan(protocol.PlanCall {
      id: i,
      school: "s{i}",
      description: format.Flat(samples.random_school(i, 12)),
    }))

    lines = calls.map(call => json.encode(call))
    alone = lines.flat_map(line => send("alone", line)).sorted()
    expect alone.count(line => line.contains(`"point":`)) >= 3

    together =
      simulate(only: [], () => tasks.map_index(2, i => send("client-{i}", lines.join("\n"))))
    for replies in together { expect replies.sorted() == alone }
  })
}

test "two clients that use the same school name at once each get their own plan" {
  with_server(() => {
    lines = [plan_fir(1), plan_fir(1, max_changes: 0)]
    together = simulate(only: [], () => tasks.map_index(2, i => send("client-{i}", lines[i])))
    for i, replies in together {
      expect outline(replies) == ["opened 1", "cluster 1", "done 1"]
      expect replies[2].contains(`"changed":` + "{1 - i}")
    }
  })
}

test "a change is scored from the school as it stands" {
  with_server(() => {
    _ = send("a", plan_elm)
    call =
      `{"call":"apply","id":2,"school":"elm","changes":[{"point":"lab","channel":6,"width":20}]}`
    expect send("a", call) == [`{"reply":"applied","id":2,"before":170800,"after":160000,"left":1}`]
    expect send("a", score("elm", "lab", 5))
      == [`{"reply":"scored","id":9,"before":160000,"after":161800,"objection":"not_allowed"}`]
    expect send("a", apply("elm", "hall 46/40")) == [applied(160000, 0, 0)]
    expect send("a", score("elm", "hall", 38))
      == [`{"reply":"scored","id":9,"before":0,"after":160000}`]
    expect status_of("elm") == [
      `{"reply":"status","id":2,"before":170800,"after":0,"left":0,"changes":[`
        + `{"point":"lab","channel":6,"width":20},{"point":"hall","channel":46,"width":40}]}`,
    ]

    // `apply` would accept both of these.
    expect send("a", score("elm", "lab", 3))[0].contains(`"objection":"not_allowed"`)
    expect send("a", score("elm", "office", 1))[0].contains(`"objection":"pinned"`)
  })
}

test "a list is refused for the first objection that fits it, and changes nothing" {
  with_server(() => {
    open_elm_with_both_changes()
    refusals = [
      (apply("elm", "lab 4, office 6"), "pinned"),
      (apply("elm", "lab 11, stage 52/20"), "not_allowed"),
      (apply("elm", "lab 1, stage 36/20"), "over_limit"),
      (even_if_worse(apply("elm", "lab 1, stage 36/20")), "over_limit"),
      (apply("elm", "lab 1"), "worse"),
      (apply("elm", "lab 11, lab 6"), "invalid"),
      (apply("elm", "hall 44"), "invalid"),
      (apply("elm", "gym 1"), "invalid"),
    ]

    for (call, code) in refusals {
      expect code_of(send("a", call)) == code
      expect status_of("elm") == [status_with_both_changes]
    }

    for list in ["", "office 1"] { expect send("a", apply("elm", list)) == [applied(0, 0, 0)] }
    expect status_of("elm") == [status_with_both_changes]
  })
}

test "trying a list says what applying it would do, and records nothing" {
  with_server(() => {
    open_elm_with_both_changes()
    expect send("a", try_changes("elm", "hall 38, stage 46"))
      == [`{"reply":"tried","id":2,"before":0,"after":0,"left":-1,"objection":"over_limit"}`]

    call = try_changes("elm", "hall 42/80, stage 36/20")
    expect send("a", call) == [totals("tried", 0, 80000, 0) + `,"objection":"worse"}`]
    expect send("a", even_if_worse(call)) == [totals("tried", 0, 80000, 0) + "}"]
    expect code_of(send("a", try_changes("elm", "lab 11, lab 6"))) == "invalid"
    expect status_of("elm") == [status_with_both_changes]
  })
}

test "a change can be undone, even to a setting that isn't allowed" {
  with_server(() => {
    open_elm_with_both_changes()
    expect code_of(send("a", apply("elm", "lab 3"))) == "worse"
    expect send("a", even_if_worse(apply("elm", "stage 46, hall 38, lab 3")))
      == [applied(0, 10800, 0)]
    expect status_of("elm") == [status(170800, 10800, 0, "hall 38/40, stage 46/40")]
  })
}

test "changes last until a school is sent again or closed" {
  with_server(() => {
    open_elm_with_both_changes()
    _ = send("a", plan_elm)
    expect status_of("elm") == [status(170800, 170800, 2, "")]
    _ = send("a", close_school("elm"))
    expect code_of(status_of("elm")) == "unknown_school"
    for call in [apply("elm", ""), try_changes("elm", ""), replan("elm")] {
      expect code_of(send("a", call)) == "unknown_school"
    }
  })
}

test "a change of my own cancels a running plan, unless it's refused or moves nothing" {
  with_server(() => {
    replies = send("a", "{plan_fir(1)}\n{even_if_worse(apply("fir", "lab 1"))}")
    expect outline(replies) == ["opened 1", "error 1", "applied 2"]
    expect code_of(replies[1..2]) == "canceled"
    expect status_of("fir") == [status(10800, 19800, 0, "lab 1/20")]

    expect outline(send("a", "{plan_fir(1)}\n{apply("fir", "lab 1")}"))
      == ["opened 1", "error 2", "cluster 1", "done 1"]
    expect outline(send("a", "{plan_fir(1)}\n{apply("fir", "lab 3, office 1")}"))
      == ["opened 1", "applied 2", "cluster 1", "done 1"]
  })
}

test "a replan works around a point that's kept, for that call alone, and records nothing" {
  with_server(() => {
    open_oak_with_b_changed()
    expect send("a", keeping("b", replan("oak"))) == [
      `{"reply":"opened","id":3,"score":1166,"clusters":1}`,
      `{"reply":"cluster","id":3,"points":["a","c","d"],"before":506,"after":0,`
        + changes("c 6/20")
        + "}",
      `{"reply":"done","id":3,"before":1166,"after":660,"changed":1,"not_allowed":[]}`,
    ]

    replies = send("a", replan("oak"))
    expect replies[1].contains(changes("b 6/20, d 6/20"))
    expect replies[2]
      == `{"reply":"done","id":3,"before":1166,"after":66,"changed":2,"not_allowed":[]}`
    expect status_of("oak") == [status(1496, 1166, 1, "b 11/20")]
  })
}

test "a replan moves changed points again when no change is left" {
  with_server(() => {
    open_oak_with_b_changed()
    expect send("a", apply("oak", "c 11")) == [applied(1166, 1100, 0)]
    replies = send("a", replan("oak"))
    expect replies[1].contains(changes("b 6/20, c 6/20"))
    expect replies[2]
      == `{"reply":"done","id":3,"before":1100,"after":110,"changed":2,"not_allowed":[]}`
    expect send("a", apply("oak", "b 6/20, c 6/20")) == [applied(1100, 110, 0)]
    expect code_of(send("a", keeping("z", replan("oak")))) == "invalid"
  })
}

test "a change that a replan frees is only spent by the next replan" {
  with_server(() => {
    _ = send("a", allowing("1", plan_elm).replace(`"channel":3,`, `"channel":6,`))
    expect send("a", even_if_worse(apply("elm", "lab 1/20"))) == [applied(160000, 179800, 0)]
    replies = send("a", replan("elm"))
    expect replies[1].contains(changes("lab 6/20")) and replies[2].contains(changes(""))
    expect send("a", apply("elm", "lab 6/20")) == [applied(179800, 160000, 1)]
    expect send("a", replan("elm"))[3]
      == `{"reply":"done","id":3,"before":160000,"after":0,"changed":1,"not_allowed":[]}`
  })
}

test "a replan cancels a running plan, unless it's refused" {
  with_server(() => {
    expect outline(send("a", "{plan_fir(1)}\n{replan("fir")}"))
      == ["opened 1", "error 1", "opened 3", "cluster 3", "done 3"]
    expect outline(send("a", "{plan_fir(1)}\n{keeping("z", replan("fir"))}"))
      == ["opened 1", "error 3", "cluster 1", "done 1"]
  })
}

test "a kept point counts as pinned, so it's in no cluster and isn't named as not allowed" {
  with_server(() => {
    _ = send("a", plan_fir(1))
    expect send("a", keeping(`lab","office","lab`, replan("fir"))) == [
      `{"reply":"opened","id":3,"score":10800,"clusters":0}`,
      `{"reply":"done","id":3,"before":10800,"after":10800,"changed":0,"not_allowed":[]}`,
    ]

    expect send("a", apply("fir", "lab 6")) == [applied(10800, 0, 0)]
  })
}

test "two clients that change schools of the same name at once each keep their own changes" {
  with_server(() => {
    lists = ["b 11/20", "c 6/20"]
    lines = lists.map(list => "{plan_oak}\n{apply("oak", list)}\n{replan("oak")}")
    alone = lines.map(line => send("alone", line).last())
    together = simulate(only: [], () => tasks.map_index(2, i => send("client-{i}", lines[i])))
    for i, list in lists {
      expect together[i].last() == alone[i]
      expect send("client-{i}", `{"call":"status","id":2,"school":"oak"}`)[0]
        .contains(changes(list))
    }
  })
}

test "a higher limit keeps my changes, and lets me make more" {
  with_server(() => {
    _ = send("a", allowing("1", plan_elm))
    expect send("a", apply("elm", "hall 46/40")) == [applied(170800, 10800, 0)]
    expect code_of(send("a", apply("elm", "lab 6/20"))) == "over_limit"
    for _ in 0..2 {
      expect send("a", `{"call":"limit","id":4,"school":"elm","max_changes":2}`)
        == [`{"reply":"limited","id":4,"left":1}`]
    }

    expect status_of("elm") == [status(170800, 10800, 1, "hall 46/40")]
    replies = send("a", replan("elm"))
    expect replies[1].contains(changes("lab 6/20")) and replies[2].contains(changes(""))
    expect replies[3]
      == `{"reply":"done","id":3,"before":10800,"after":0,"changed":1,"not_allowed":[]}`
    expect send("a", apply("elm", "lab 6/20")) == [applied(10800, 0, 0)]
  })
}

test "a limit needs an open school and a whole number that isn't negative" {
  with_server(() => {
    open_elm_with_both_changes()
    missing = `{"call":"limit","id":4,"school":"elm"}`
    for call in [limit("elm", "-1"), limit("elm", "1.5"), limit("elm", `"3"`), missing] {
      expect code_of(send("a", call)) == "invalid"
      expect status_of("elm") == [status_with_both_changes]
    }

    expect send("a", limit("elm", "5000")) == [limited(4998)]
    expect code_of(send("a", limit("ash", "2"))) == "unknown_school"
    expect code_of(send("b", limit("elm", "2"))) == "unknown_school"
  })
}

test "a limit takes just the values that a plan does" {
  with_server(() => {
    for value in [
      "0", "-0", "3.0", "3e2", "null", "true", "9223372036854775807", "9223372036854775808",
    ] {
      _ = send("a", plan_elm)
      is_taken = outline(send("a", limit("elm", value))) == ["limited 4"]
      after_limit = status_of("elm")
      expect (outline(send("a", allowing(value, plan_elm)))[0] == "opened 1") == is_taken
      expect status_of("elm") == after_limit
    }
  })
}

test "a limit lasts until the next limit or plan, and a replan goes by it" {
  with_server(() => {
    open_elm_with_both_changes()
    expect send("a", limit("elm", "5000")) == [limited(4998)]
    _ = send("a", allowing("1", plan_elm))
    expect status_of("elm") == [status(170800, 170800, 1, "")]
    expect send("a", limit("elm", "0")) == [limited(0)]
    expect send("a", replan("elm"))[3]
      == `{"reply":"done","id":3,"before":170800,"after":170800,"changed":0,"not_allowed":["lab"]}`

    expect send("a", limit("elm", "2")) == [limited(2)]
    expect send("a", replan("elm")) == [
      `{"reply":"opened","id":3,"score":170800,"clusters":2}`,
      `{"reply":"cluster","id":3,"points":["lab"],"before":10800,"after":0,`
        + changes("lab 6/20")
        + "}",
      `{"reply":"cluster","id":3,"points":["hall","stage"],"before":160000,"after":0,`
        + changes("hall 46/40")
        + "}",
      `{"reply":"done","id":3,"before":170800,"after":0,"changed":2,"not_allowed":[]}`,
    ]
  })
}

test "try and replan go by a lower limit" {
  with_server(() => {
    _ = send("a", allowing("4", plan_oak))
    expect send("a", apply("oak", "b 11/20")) == [applied(1496, 1166, 3)]
    expect send("a", limit("oak", "2")) == [limited(1)]
    expect send("a", try_changes("oak", "c 6/20, d 6/20"))
      == [totals("tried", 1166, 1100, -1) + `,"objection":"over_limit"}`]

    replies = send("a", replan("oak"))
    expect replies[1].contains(changes("b 6/20, d 6/20"))
    expect replies[2]
      == `{"reply":"done","id":3,"before":1166,"after":66,"changed":2,"not_allowed":[]}`
  })
}

test "a limit is for one school" {
  with_server(() => {
    _ = send("a", "{plan_elm}\n{allowing("4", plan_oak)}")
    expect send("a", limit("elm", "3")) == [limited(3)]
    expect status_of("oak") == [status(1496, 1496, 4, "")]
    expect send("a", apply("elm", "lab 6/20")) == [applied(170800, 160000, 2)]
    expect send("a", apply("elm", "hall 46/40")) == [applied(160000, 0, 1)]
  })
}

test "a finished plan's clusters are judged by the limit in force" {
  with_server(() => {
    _ = send("a", plan_elm)
    expect send("a", limit("elm", "1")) == [limited(1)]
    expect send("a", apply("elm", "lab 6/20")) == [applied(170800, 160000, 0)]
    expect code_of(send("a", apply("elm", "hall 46/40"))) == "over_limit"
  })
}

test "a limit below the points that I've changed is refused, until I undo some" {
  with_server(() => {
    open_elm_with_both_changes()
    expect code_of(send("a", limit("elm", "1"))) == "over_limit"
    expect status_of("elm") == [status_with_both_changes]
    expect send("a", even_if_worse(apply("elm", "lab 3"))) == [applied(0, 10800, 1)]
    expect send("a", limit("elm", "1")) == [limited(0)]
  })
}

test "a limit is answered while a plan is being made, which stops if it no longer fits" {
  with_server(() => {
    expect outline(send("a", "{allowing("5", plan_elm)}\n{limit("elm", "2")}"))
      == ["opened 1", "limited 4", "cluster 1", "cluster 1", "done 1"]

    replies = send("a", "{plan_elm}\n{limit("elm", "1")}")
    expect outline(replies) == ["opened 1", "limited 4", "cluster 1", "error 1"]
    expect code_of(replies[3..]) == "canceled"
    expect status_of("elm") == [status(170800, 170800, 1, "")]
  })
}

test "two clients that limit schools of the same name at once each keep their own limit" {
  with_server(() => {
    lines = ["3", "7"].map(max_changes => "{plan_oak}\n{limit("oak", max_changes)}")
    _ = simulate(only: [], () => tasks.map_index(2, i => send("client-{i}", lines[i])))
    for i, left in [3, 7] {
      expect send("client-{i}", `{"call":"status","id":2,"school":"oak"}`)
        == [status(1496, 1496, left, "")]
    }
  })
}

test "a connection can't see another's school" {
  with_server(() => {
    _ = send("a", plan_fir(1))
    expect send("b", score("fir", "lab", 6))[0].contains(`"code":"unknown_school"`)
  })
}

test "another connection can't close or replace a school, or tell that it exists" {
  with_server(() => {
    calls = [
      score("fir", "lab", 6),
      close_school("fir"),
      plan_empty("fir"),
      score("fir", "lab", 6),
      close_school("fir"),
    ]
    unaware = calls.flat_map(call => send("b", call))
    _ = send("a", plan_fir(1))
    expect calls.flat_map(call => send("c", call)) == unaware
    expect send("a", score("fir", "lab", 6))
      == [`{"reply":"scored","id":9,"before":10800,"after":0}`]
  })
}

test "a misspelled field is refused, and the connection carries on" {
  with_server(() => {
    point = `{"name":"a","band":"5","channel":36,"pined":true}`
    [refusal] = send("a", `{"call":"plan","id":7,"school":"pine","points":[` + point + "]}")
      else panic("there should be one reply")
    expect refusal.starts_with(`{"reply":"error","id":7,"code":"invalid"`)
    expect refusal.contains("points[0]") and refusal.contains("pined isn't allowed")
    expect send("a", plan_empty("pine"))[0].starts_with(`{"reply":"opened","id":1,`)
  })
}

test "before a first call, a line that isn't one closes the connection" {
  with_server(() => {
    reply = write_bytes("a", "hello\n{plan_empty("pine")}\n", 1s)
    expect reply.bytes().starts_with(`{"reply":"error","code":"invalid"`)
    expect not reply.bytes().contains("opened")
    expect reply.is_closed()
  })
}

const mark = "\u{feff}"

test "a mistake after a byte-order mark is refused under its id" {
  with_server(() => {
    open_elm_with_lab_changed()
    for (id, call) in [
      (6, `{"call":"limit","id":6,"school":"elm","max_changes":-1}`),
      (1, plan_elm.replace("pinned", "pined")[..]),
    ] {
      replies = send("a", mark + call)
      expect outline(replies) == ["error {id}"] and code_of(replies) == "invalid"
    }

    expect send("a", mark) == []
    expect has_just_lab_changed()
  })
}

fn is_not_a_call(reply: Str) -> Bool { reply.starts_with(`{"reply":"error","code":"invalid",`) }

test "after a call, a line that isn't one gets invalid with no id, and nothing else happens" {
  with_server(() => {
    open_elm_with_lab_changed()
    (start, end) = plan_elm.cut_text("stage")
    for line in [
      concat([plan_elm.replace("-65", "NaN")]),
      concat([start, [0xe9], end else panic("elm has a stage")]),
      concat([`{"call":"status","id":"4","school":"elm"}`]),
      concat([plan_elm.trim_suffix("}")]),
      concat(["hello"]),
    ] {
      replies = write_bytes("a", concat([line, "\n"]), 1s).bytes().utf8_lossy()
      expect replies.lines() is [reply] and is_not_a_call(reply)
      expect has_just_lab_changed()
    }
  })
}

test "an objection to a point names the first in my list that it fits" {
  with_server(() => {
    open_elm_with_lab_changed()
    for (list, code, name) in [
      ("hall 46/40, office 11/20", "pinned", "office"),
      ("lab 11/20, stage 52/20, hall 56/20", "not_allowed", "stage"),
    ] {
      replies = send("a", apply("elm", list))
      named = ["office", "lab", "hall", "stage"].filter(each => message_of(replies).contains(each))
      expect code_of(replies) == code and named == [name]
    }

    expect has_just_lab_changed()
  })
}

test "a band that's a number is told that it goes in quotes" {
  with_server(() => {
    open_elm_with_lab_changed()
    for (right, wrong, place) in [
      (`{"band":"5"`, `{"band":5`, "allowed[1].band"),
      (`"lab","band":"2.4"`, `"lab","band":2.4`, "points[1].band"),
    ] {
      replies = send("a", plan_elm.replace(right, wrong))
      expect outline(replies) == ["error 1"] and code_of(replies) == "invalid"
      expect [place, `"2.4"`, `"5"`, `"6"`].all(part => message_of(replies).contains(part))
    }

    expect has_just_lab_changed()
  })
}

test "whatever is wrong with a band, any value that its error shows is accepted as it's shown" {
  with_server(() => {
    for wrong in ["2.4", "5", "6", "6.0", "7", `"7"`, `"5GHz"`, `""`, "true", `["5"]`, `{"5":1}`] {
      call = plan_empty("pine").replace(`"allowed":[]`, `"allowed":[{"band":?,"channels":[]}]`)
      words = message_of(send("a", call.replace("?", wrong))).words().map(word => Text(word))
      shown = words.filter(word => word.bytes.any(byte => byte is '1'..='9'))
      expect shown.size == 3
      for value in shown {
        expect outline(send("a", call.replace("?", value.trim_suffix(","))))[0] == "opened 1"
      }
    }
  })
}

// A call or a blank line, with up to two slips in it. Some are long enough for a helper to parse.
fn random_line(edit rng: Rng) -> List<u8> {
  lines = [plan_elm, apply("elm", "hall 46/40"), limit("elm", "5"), close_school("elm"), " "]
  slips: List<List<u8>> = [[0], [0xe9], concat([mark]), concat(["NaN"]), ['"'], ['-'], ['['], ['}']]
  var line = copy lines[rng.below(lines.size)].bytes
  for _ in 0..rng.below(3) {
    at = rng.below(line.size + 1)
    line = match rng.below(4) {
      0 => copy line[..at]
      1 => concat([line[..at], line[min(at + 1, line.size)..]])
      else => concat([line[..at], slips[rng.below(slips.size)], line[at..]])
    }
  }

  if rng.chance(0.1) { line.grow_by(70_000, ' ') }
  concat([line, "\n"])
}

test "any line that starts with a byte-order mark is treated as it is without" (seed: u32) {
  var rng = random.new(seed)
  lines = List.filled_by(4, _ => random_line(edit rng))
  with_server(() => {
    for line in lines {
      plain = write_bytes("a", line, 1s)
      marked = write_bytes("b", concat([mark, line]), 1s)
      expect marked.bytes() == plain.bytes() and marked.is_closed() == plain.is_closed()
    }
  })
}

test "after a call, no mistake in a line costs a school, a change or a plan" (seed: u32) {
  var rng = random.new(seed)
  line = random_line(edit rng)
  is_blank = line.utf8_lossy().trim_prefix(mark).is_blank()
  with_server(() => {
    open_elm_with_lab_changed()
    alone = send("a", replan("elm"))
    sent = write_bytes("a", concat([replan("elm"), "\n", line]), 1s)
    replies = sent.bytes().utf8_lossy().lines().map(reply => Text(reply))
    own = replies.filter(reply => not alone.has(reply))
    expect own.is_empty() == is_blank and not sent.is_closed()

    // Some slips leave a call that's accepted.
    if own.all(reply => reply.starts_with(`{"reply":"error"`)) {
      expect own.size <= 1 and replies.filter(reply => alone.has(reply)) == alone
      expect has_just_lab_changed()
    }
  })
}

test "only a line with an id shows that a client makes calls, even if it's refused" {
  with_server(() => {
    for (first, is_call) in [(`{"id":7}`, true), (close_school("elm"), true), (mark, false)] {
      _ = send(first, first)
      reply = write_bytes(first, "hello\n", 1s)
      expect is_not_a_call(reply.bytes().utf8_lossy()) and reply.is_closed() != is_call
    }
  })
}

table Blank       | text: Str {
  space           | " "
  tab             | "\t"
  carriage_return | "\r"
}

test "blank lines change no reply, whatever they have and wherever they come" (
  gaps: [List<List<Blank>>; 6],
) {
  calls = [
    plan_fir(1),
    score("fir", "lab", 6),
    plan_empty("pine"),
    score("fir", "gym", 6),
    plan_fir(2),
  ]
  var lines = List<Text>()
  for at, gap in gaps {
    for blanks in gap { lines.push(blanks.map(blank => blank.text).join("")) }
    if calls.get(at) is some(call) { lines.push(call) }
  }

  with_server(() => {
    expect lines.flat_map(line => send("a", line)) == calls.flat_map(call => send("b", call))

    // Here they arrive while a plan is being made.
    replies = send("c", lines.join("\n"))
    expect outline(replies.last_items(2)) == ["cluster 2", "done 2"]
    expect send("c", close_school("fir")) == [`{"reply":"closed","id":5}`]
  })
}

test "only spaces, tabs and carriage returns are blank" {
  with_server(() => {
    for byte in 0..=255 {
      if byte == '\n' { continue }
      reply = write_bytes("{byte}", [' ', u8(byte), ' ', '\n'], 1s)
      is_blank = byte is ' ' | '\t' | '\r'
      expect reply.bytes().is_empty() == is_blank and reply.is_closed() != is_blank
      close("{byte}")
    }
  })
}

test "a blank line doesn't excuse a later line that isn't a call" {
  with_server(() => {
    expect send("a", "") == []
    reply = write_bytes("a", "hello\n", 1s)
    expect reply.bytes().starts_with(`{"reply":"error","code":"invalid"`)
    expect reply.bytes().utf8_lossy().lines().size == 1 and reply.is_closed()
  })
}

test "each connection can have 64 schools open" {
  with_server(() => {
    for i in 0..64 { expect send("a", plan_empty("s{i}"))[0].contains("opened") }
    expect send("a", plan_empty("extra"))[0].contains("too_many_schools")
    expect send("a", plan_empty("s0"))[0].contains("opened")
    expect send("b", plan_empty("extra"))[0].contains("opened")
  })
}

test "a silent client is told why it's dropped" {
  with_server(() => {
    _ = send("a", plan_empty("pine"))
    wait(29m, jumps: 5)
    expect receive("a") == []
    wait(2m, jumps: 5)
    expect receive("a")[0].contains(`"code":"idle"`)
  })
}

test "a client that has never called is dropped 30 minutes after its last line too" {
  with_server(() => {
    for _ in 0..2 {
      expect send("a", "") == []
      wait(29m + 55s, jumps: 5)
    }

    wait(10s)
    expect code_of(receive("a")) == "idle"
  })
}

// Sends calls, and reads their replies after a pause. Returns the last of them.
fn send_and_pause(calls: Str, pause: Duration) -> Text {
  first = write_bytes("a", "{calls}\n", 0s)
  wait(pause)
  rest = write_bytes("a", "", 1s)
  concat([first.bytes(), rest.bytes()]).utf8_lossy().lines().last() else panic("a call is answered")
}

test "the time that I wait for a plan doesn't count as idle" {
  with_server(() => {
    open_elm_with_lab_changed()
    expect outline([send_and_pause(plan_large("pine"), 55s)]) == ["done 1"]
    wait(29m + 30s, jumps: 5)
    expect has_just_lab_changed()
  })
}

test "idle comes 30 minutes after my last line or my last plan's end, whichever is later" {
  calls = each(plan_large("yew"), replan("pine"), "{replan("pine")}\n{plan_large("yew")}\nhello")
  pause = each(0s, 50s)
  later = each<Str?>(none, "", "hello", close_school("elm"))
  with_server(() => {
    _ = send("a", plan_large("pine"))
    wait(10m, jumps: 5)
    expect send_and_pause(calls, pause).starts_with(`{"reply":"done"`)
    if later is some(line) {
      wait(29m + 55s, jumps: 5)
      expect not write_bytes("a", "{line}\n", 1s).is_closed()
    }

    wait(29m + 55s, jumps: 5)
    expect receive("a") == []
    wait(10s)
    expect code_of(receive("a")) == "idle"
  })
}

test "a blank line starts the idle limit again" {
  with_server(() => {
    _ = send("a", plan_empty("pine"))
    for line in ["", " \t"] {
      wait(29m, jumps: 5)
      expect send("a", line) == []
    }

    wait(29m, jumps: 5)
    expect receive("a") == []
    wait(2m, jumps: 5)
    expect receive("a")[0].contains(`"code":"idle"`)
  })
}

test "a client that stops partway through a line is dropped after a minute" {
  with_server(() => {
    _ = send("a", plan_empty("pine"))
    _ = exchange("a", `{"call":`)
    wait(55s)
    expect not write_bytes("a", "", 1s).is_closed()
    wait(10s)
    expect write_bytes("a", "", 1s).is_closed()
  })
}

test "a line that never pauses for a minute has five minutes to arrive" {
  with_server(() => {
    _ = send("a", plan_empty("pine"))
    for _ in 0..6 {
      expect exchange("a", " ") == []
      wait(48s)
    }

    expect exchange("a", " ") == []
    wait(10s)
    expect code_of(receive("a")) == "idle"
  })
}

test "a client that stops reading is dropped after a minute" {
  with_server(() => {
    call = plan_large("pine")
    for (pause, gets_plan) in [(55s, true), (65s, false)] {
      first = write_bytes("{pause}", "{call}\n", 0s)
      wait(pause)
      rest = write_bytes("{pause}", "", 1s)
      expect concat([first.bytes(), rest.bytes()]).contains(`"reply":"done"`) == gets_plan
      expect rest.is_closed() != gets_plan
    }
  })
}

test "a shutdown doesn't wait for an idle client" {
  with_server(() => {
    _ = send("a", plan_empty("pine"))
    since = checkpoint()
    send_sigterm()
    expect since.exit_codes() == [0]
    elapsed_ms = checkpoint().at - since.at
    expect elapsed_ms < 1000
    expect receive("a")[0].contains(`"code":"shutting_down"`)
  })
}
