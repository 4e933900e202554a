// The `limit` call.
import server/scenarios
import /src/main { with_server }
import ./client {
  applied, apply, changes, code_of, even_if_worse, limit, limited, outline, replan, send, status,
  status_of, totals, try_changes,
}
import ./schools {
  allowing, open_elm_with_both_changes, plan_elm, plan_oak, status_with_both_changes,
}

with scenarios

test "a higher limit keeps my changes, and lets me make more" {
  with_server(() => {
    _ = send("a", allowing("1", plan_elm))
    expect send("a", apply("elm", "hall 46/40")) == [applied(170800, 10800, 0)]
    expect code_of(send("a", apply("elm", "lab 6/20"))) == "over_limit"
    for _ in 0..2 {
      expect send("a", `{"call":"limit","id":4,"school":"elm","max_changes":2}`)
        == [`{"reply":"limited","id":4,"left":1}`]
    }

    expect status_of("elm") == [status(170800, 10800, 1, "hall 46/40")]
    replies = send("a", replan("elm"))
    expect replies[1].contains(changes("lab 6/20")) and replies[2].contains(changes(""))
    expect replies[3]
      == `{"reply":"done","id":3,"before":10800,"after":0,"changed":1,"not_allowed":[]}`
    expect send("a", apply("elm", "lab 6/20")) == [applied(10800, 0, 0)]
  })
}

test "try and replan go by a lower limit" {
  with_server(() => {
    _ = send("a", allowing("4", plan_oak))
    expect send("a", apply("oak", "b 11/20")) == [applied(1496, 1166, 3)]
    expect send("a", limit("oak", "2")) == [limited(1)]
    expect send("a", try_changes("oak", "c 6/20, d 6/20"))
      == [totals("tried", 1166, 1100, -1) + `,"objection":"over_limit"}`]

    replies = send("a", replan("oak"))
    expect replies[1].contains(changes("b 6/20, d 6/20"))
    expect replies[2]
      == `{"reply":"done","id":3,"before":1166,"after":66,"changed":2,"not_allowed":[]}`
  })
}

test "a limit lasts until the next limit or plan, and a replan goes by it" {
  with_server(() => {
    open_elm_with_both_changes()
    expect send("a", limit("elm", "5000")) == [limited(4998)]
    _ = send("a", allowing("1", plan_elm))
    expect status_of("elm") == [status(170800, 170800, 1, "")]
    expect send("a", limit("elm", "0")) == [limited(0)]
    expect send("a", replan("elm"))[3]
      == `{"reply":"done","id":3,"before":170800,"after":170800,"changed":0,"not_allowed":["lab"]}`

    expect send("a", limit("elm", "2")) == [limited(2)]
    expect send("a", replan("elm")) == [
      `{"reply":"opened","id":3,"score":170800,"clusters":2}`,
      `{"reply":"cluster","id":3,"points":["lab"],"before":10800,"after":0,`
        + changes("lab 6/20")
        + "}",
      `{"reply":"cluster","id":3,"points":["hall","stage"],"before":160000,"after":0,`
        + changes("hall 46/40")
        + "}",
      `{"reply":"done","id":3,"before":170800,"after":0,"changed":2,"not_allowed":[]}`,
    ]
  })
}

test "a limit is for one school" {
  with_server(() => {
    _ = send("a", "{plan_elm}\n{allowing("4", plan_oak)}")
    expect send("a", limit("elm", "3")) == [limited(3)]
    expect status_of("oak") == [status(1496, 1496, 4, "")]
    expect send("a", apply("elm", "lab 6/20")) == [applied(170800, 160000, 2)]
    expect send("a", apply("elm", "hall 46/40")) == [applied(160000, 0, 1)]
  })
}

test "a limit needs an open school and a whole number that isn't negative" {
  with_server(() => {
    open_elm_with_both_changes()
    missing = `{"call":"limit","id":4,"school":"elm"}`
    for call in [limit("elm", "-1"), limit("elm", "1.5"), limit("elm", `"3"`), missing] {
      expect code_of(send("a", call)) == "invalid"
      expect status_of("elm") == [status_with_both_changes]
    }

    expect send("a", limit("elm", "5000")) == [limited(4998)]
    expect code_of(send("a", limit("ash", "2"))) == "unknown_school"
    expect code_of(send("b", limit("elm", "2"))) == "unknown_school"
  })
}

test "a limit takes just the values that a plan does" {
  with_server(() => {
    for value in [
      "0", "-0", "3.0", "3e2", "null", "true", "9223372036854775807", "9223372036854775808",
    ] {
      _ = send("a", plan_elm)
      is_taken = outline(send("a", limit("elm", value))) == ["limited 4"]
      after_limit = status_of("elm")
      expect (outline(send("a", allowing(value, plan_elm)))[0] == "opened 1") == is_taken
      expect status_of("elm") == after_limit
    }
  })
}

test "a limit below the points that I've changed is refused, until I undo some" {
  with_server(() => {
    open_elm_with_both_changes()
    expect code_of(send("a", limit("elm", "1"))) == "over_limit"
    expect status_of("elm") == [status_with_both_changes]
    expect send("a", even_if_worse(apply("elm", "lab 3"))) == [applied(0, 10800, 1)]
    expect send("a", limit("elm", "1")) == [limited(0)]
  })
}

test "a finished plan's clusters are judged by the limit in force" {
  with_server(() => {
    _ = send("a", plan_elm)
    expect send("a", limit("elm", "1")) == [limited(1)]
    expect send("a", apply("elm", "lab 6/20")) == [applied(170800, 160000, 0)]
    expect code_of(send("a", apply("elm", "hall 46/40"))) == "over_limit"
  })
}

test "a limit is answered while a plan is being made, which stops if it no longer fits" {
  with_server(() => {
    expect outline(send("a", "{allowing("5", plan_elm)}\n{limit("elm", "2")}"))
      == ["opened 1", "limited 4", "cluster 1", "cluster 1", "done 1"]

    replies = send("a", "{plan_elm}\n{limit("elm", "1")}")
    expect outline(replies) == ["opened 1", "limited 4", "cluster 1", "error 1"]
    expect code_of(replies[3..]) == "canceled"
    expect status_of("elm") == [status(170800, 170800, 1, "")]
  })
}
