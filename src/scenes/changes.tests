// The `score`, `apply`, `try` and `status` calls.
import server/scenarios
import /src/main { with_server }
import ./client {
  applied, apply, close_school, code_of, even_if_worse, message_of, outline, replan, score, send,
  status, status_of, totals, try_changes,
}
import ./schools {
  has_just_lab_changed, open_elm_with_both_changes, open_elm_with_lab_changed, plan_elm, plan_fir,
  status_with_both_changes,
}

with scenarios

test "a quick call scores one change, and says if no plan could make it" {
  with_server(() => {
    expect send("a", plan_fir(1))[0] == `{"reply":"opened","id":1,"score":10800,"clusters":1}`
    expect send("a", score("fir", "lab", 6))
      == [`{"reply":"scored","id":9,"before":10800,"after":0}`]
    expect send("a", score("fir", "lab", 2))
      == [`{"reply":"scored","id":9,"before":10800,"after":15300,"objection":"not_allowed"}`]
    expect send("a", score("fir", "office", 6))
      == [`{"reply":"scored","id":9,"before":10800,"after":6300,"objection":"pinned"}`]
    expect send("a", score("fir", "lab", 14))[0].contains(`"code":"invalid"`)
    expect send("a", score("fir", "gym", 6))[0].contains("no point is named gym")
  })
}

test "a quick call scores the width that it names, or else the point's own" {
  with_server(() => {
    _ = send(
      "a",
      `{"call":"plan","id":1,"school":"pine","max_changes":0,"allowed":[],"points":[`
        + `{"name":"hall","band":"6","channel":15,"width":160},`
        + `{"name":"stage","band":"6","channel":47,"width":160}],`
        + `"measurements":[{"point":"hall","hears":"stage","dbm":-94}]}`,
    )

    // Each MHz that the two share adds 1.
    for (channel, width) in [(1, 20), (3, 40), (7, 80), (15, 160)] {
      call = score("pine", "stage", channel).replace("}", `,"width":` + "{width}}")
      expect send("a", call)[0].contains(`"before":0,"after":` + "{width},")
    }

    expect send("a", score("pine", "stage", 15))[0].contains(`"before":0,"after":160,`)
  })
}

test "a quick call is answered while a plan is being made" {
  with_server(() => {
    expect outline(send("a", "{plan_fir(1)}\n{score("fir", "lab", 6)}"))
      == ["opened 1", "scored 9", "cluster 1", "done 1"]
  })
}

test "a change is scored from the school as it stands" {
  with_server(() => {
    _ = send("a", plan_elm)
    call =
      `{"call":"apply","id":2,"school":"elm","changes":[{"point":"lab","channel":6,"width":20}]}`
    expect send("a", call) == [`{"reply":"applied","id":2,"before":170800,"after":160000,"left":1}`]
    expect send("a", score("elm", "lab", 5))
      == [`{"reply":"scored","id":9,"before":160000,"after":161800,"objection":"not_allowed"}`]
    expect send("a", apply("elm", "hall 46/40")) == [applied(160000, 0, 0)]
    expect send("a", score("elm", "hall", 38))
      == [`{"reply":"scored","id":9,"before":0,"after":160000}`]
    expect status_of("elm") == [
      `{"reply":"status","id":2,"before":170800,"after":0,"left":0,"changes":[`
        + `{"point":"lab","channel":6,"width":20},{"point":"hall","channel":46,"width":40}]}`,
    ]

    // `apply` would accept both of these.
    expect send("a", score("elm", "lab", 3))[0].contains(`"objection":"not_allowed"`)
    expect send("a", score("elm", "office", 1))[0].contains(`"objection":"pinned"`)
  })
}

test "a list is refused for the first objection that fits it, and changes nothing" {
  with_server(() => {
    open_elm_with_both_changes()
    refusals = [
      (apply("elm", "lab 4, office 6"), "pinned"),
      (apply("elm", "lab 11, stage 52/20"), "not_allowed"),
      (apply("elm", "lab 1, stage 36/20"), "over_limit"),
      (even_if_worse(apply("elm", "lab 1, stage 36/20")), "over_limit"),
      (apply("elm", "lab 1"), "worse"),
      (apply("elm", "lab 11, lab 6"), "invalid"),
      (apply("elm", "hall 44"), "invalid"),
      (apply("elm", "gym 1"), "invalid"),
    ]

    for (call, code) in refusals {
      expect code_of(send("a", call)) == code
      expect status_of("elm") == [status_with_both_changes]
    }

    for list in ["", "office 1"] { expect send("a", apply("elm", list)) == [applied(0, 0, 0)] }
    expect status_of("elm") == [status_with_both_changes]
  })
}

test "an objection to a point names the first in my list that it fits" {
  with_server(() => {
    open_elm_with_lab_changed()
    for (list, code, name) in [
      ("hall 46/40, office 11/20", "pinned", "office"),
      ("lab 11/20, stage 52/20, hall 56/20", "not_allowed", "stage"),
    ] {
      replies = send("a", apply("elm", list))
      named = ["office", "lab", "hall", "stage"].filter(each => message_of(replies).contains(each))
      expect code_of(replies) == code and named == [name]
    }

    expect has_just_lab_changed()
  })
}

test "trying a list says what applying it would do, and records nothing" {
  with_server(() => {
    open_elm_with_both_changes()
    expect send("a", try_changes("elm", "hall 38, stage 46"))
      == [`{"reply":"tried","id":2,"before":0,"after":0,"left":-1,"objection":"over_limit"}`]

    call = try_changes("elm", "hall 42/80, stage 36/20")
    expect send("a", call) == [totals("tried", 0, 80000, 0) + `,"objection":"worse"}`]
    expect send("a", even_if_worse(call)) == [totals("tried", 0, 80000, 0) + "}"]
    expect code_of(send("a", try_changes("elm", "lab 11, lab 6"))) == "invalid"
    expect status_of("elm") == [status_with_both_changes]
  })
}

test "a change can be undone, even to a setting that isn't allowed" {
  with_server(() => {
    open_elm_with_both_changes()
    expect code_of(send("a", apply("elm", "lab 3"))) == "worse"
    expect send("a", even_if_worse(apply("elm", "stage 46, hall 38, lab 3")))
      == [applied(0, 10800, 0)]
    expect status_of("elm") == [status(170800, 10800, 0, "hall 38/40, stage 46/40")]
  })
}

test "changes last until a school is sent again or closed" {
  with_server(() => {
    open_elm_with_both_changes()
    _ = send("a", plan_elm)
    expect status_of("elm") == [status(170800, 170800, 2, "")]
    _ = send("a", close_school("elm"))
    expect code_of(status_of("elm")) == "unknown_school"
    for call in [apply("elm", ""), try_changes("elm", ""), replan("elm")] {
      expect code_of(send("a", call)) == "unknown_school"
    }
  })
}

test "a change of my own cancels a running plan, unless it's refused or moves nothing" {
  with_server(() => {
    replies = send("a", "{plan_fir(1)}\n{even_if_worse(apply("fir", "lab 1"))}")
    expect outline(replies) == ["opened 1", "error 1", "applied 2"]
    expect code_of(replies[1..2]) == "canceled"
    expect status_of("fir") == [status(10800, 19800, 0, "lab 1/20")]

    expect outline(send("a", "{plan_fir(1)}\n{apply("fir", "lab 1")}"))
      == ["opened 1", "error 2", "cluster 1", "done 1"]
    expect outline(send("a", "{plan_fir(1)}\n{apply("fir", "lab 3, office 1")}"))
      == ["opened 1", "applied 2", "cluster 1", "done 1"]
  })
}
