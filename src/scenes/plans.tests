// The `plan` and `close` calls.
import server/scenarios
import /src/main { with_server }
import ./client { close_school, code_of, is_invalid, outline, score, send }
import ./schools { plan_ash, plan_elm, plan_empty, plan_fir }

with scenarios

test "a plan call streams each cluster, and then the totals" {
  with_server(() => {
    expect send("a", plan_fir(1)) == [
      `{"reply":"opened","id":1,"score":10800,"clusters":1}`,
      `{"reply":"cluster","id":1,"points":["lab"],"before":10800,"after":0,`
        + `"changes":[{"point":"lab","channel":6,"width":20}]}`,
      `{"reply":"done","id":1,"before":10800,"after":0,"changed":1,"not_allowed":[]}`,
    ]
  })
}

test "a school with no points is done at once" {
  with_server(() => {
    expect send("a", plan_empty("pine")) == [
      `{"reply":"opened","id":1,"score":0,"clusters":0}`,
      `{"reply":"done","id":1,"before":0,"after":0,"changed":0,"not_allowed":[]}`,
    ]
  })
}

test "a plan names the points that it leaves on channels that aren't allowed" {
  with_server(() => {
    replies = send("a", plan_fir(1, max_changes: 0))
    expect replies[2]
      == `{"reply":"done","id":1,"before":10800,"after":10800,"changed":0,"not_allowed":["lab"]}`
  })
}

test "a pinned point isn't named, even on a channel that isn't allowed" {
  with_server(() => {
    replies = send("a", plan_fir(1).replace("[1,6]", "[11]"))
    expect replies[2]
      == `{"reply":"done","id":1,"before":10800,"after":0,"changed":1,"not_allowed":[]}`
  })
}

test "no change is set aside for points whose band has nothing else allowed" {
  with_server(() => {
    also_36 = plan_ash.replace("[1,6]}", `[1,6]},{"band":"5","channels":[36]}`)
    for (call, not_allowed) in [(plan_ash, `["x","y"]`), (also_36[..], "[]")] {
      expect send("a", call).sorted() == [
        `{"reply":"cluster","id":1,"points":["a","b","d"],"before":1320,"after":0,"changes":[`
          + `{"point":"a","channel":6,"width":20},{"point":"b","channel":6,"width":20}]}`,
        `{"reply":"cluster","id":1,"points":["x","y"],"before":48800,"after":48800,"changes":[]}`,
        `{"reply":"done","id":1,"before":50120,"after":48800,"changed":2,"not_allowed":`
          + "{not_allowed}}",
        `{"reply":"opened","id":1,"score":50120,"clusters":2}`,
      ]
    }
  })
}

test "a single change goes to the point that gains most by itself" {
  with_server(() => {
    replies = send("a", plan_ash.replace(`"max_changes":2`, `"max_changes":1`))
    expect replies.any(
      reply => reply.ends_with(`"changes":[{"point":"d","channel":6,"width":20}]}`)
    )
    expect replies[3]
      == `{"reply":"done","id":1,"before":50120,"after":49020,"changed":1,"not_allowed":["x","y"]}`
  })
}

test "a school that's sent again gets nothing from its earlier plan" {
  with_server(() => {
    replies = send("a", "{plan_fir(1)}\n{plan_fir(2, max_changes: 0)}")
    expect outline(replies) == ["opened 1", "error 1", "opened 2", "cluster 2", "done 2"]
    expect replies[4].contains(`"changed":0`)
  })
}

test "a plan call that's refused leaves the earlier school open, and its plan running" {
  with_server(() => {
    // The first is refused as it's parsed, and the second as its school is checked.
    for mistake in [`"channel":0`, `"channel":14`] {
      replies = send("a", "{plan_fir(1)}\n{plan_fir(2).replace(`"channel":3`, mistake)}")
      expect outline(replies) == ["opened 1", "error 2", "cluster 1", "done 1"]
      expect replies[1].contains(`"code":"invalid"`)
      expect send("a", score("fir", "lab", 6))
        == [`{"reply":"scored","id":9,"before":10800,"after":0}`]
    }
  })
}

test "closing a school cancels its plan and forgets it" {
  with_server(() => {
    replies = send("a", "{plan_fir(1)}\n{close_school("fir")}")
    expect outline(replies) == ["opened 1", "error 1", "closed 5"]
    expect replies[1].contains(`"code":"canceled"`)
    expect send("a", score("fir", "lab", 6))[0].contains(`"code":"unknown_school"`)
    expect send("a", close_school("fir"))[0].contains(`"code":"unknown_school"`)
  })
}

test "each connection can have 64 schools open" {
  with_server(() => {
    for i in 0..64 { expect send("a", plan_empty("s{i}"))[0].contains("opened") }
    expect send("a", plan_empty("extra"))[0].contains("too_many_schools")
    expect send("a", plan_empty("s0"))[0].contains("opened")
    expect send("b", plan_empty("extra"))[0].contains("opened")
  })
}

test "closing one of 64 schools makes room for just one other" {
  with_server(() => {
    for i in 0..64 { _ = send("a", plan_empty("s{i}")) }
    expect code_of(send("a", plan_empty("extra"))) == "too_many_schools"
    expect outline(send("a", close_school("s0"))) == ["closed 5"]
    expect outline(send("a", plan_empty("extra"))) == ["opened 1", "done 1"]
    expect code_of(send("a", plan_empty("s0"))) == "too_many_schools"
  })
}

test "a name is 1 to 64 bytes, however few characters that is" {
  with_server(() => {
    longest = "é".repeat(32)
    expect outline(send("a", plan_elm.replace("elm", longest))).last() == "done 1"
    for name in ["{longest}x", ""] {
      expect is_invalid(send("a", plan_elm.replace("elm", name)), id: 1)
    }
  })
}

// Elm's plan call, with this load in the lab, which hears the office this loudly.
fn plan_elm_with_lab(load: Int, dbm: Int) -> Text {
  plan_elm.replace(`"load":25`, `"load":` + "{load}").replace(`"dbm":-65`, `"dbm":` + "{dbm}")
}

test "a load is 0 to 1,000, and a dbm is -127 to 0" {
  with_server(() => {
    for (dbm, before) in [(0, 1305700), (-127, 160000)] {
      expect send("a", plan_elm_with_lab(1000, dbm))[3]
        .starts_with(`{"reply":"done","id":1,"before":` + "{before},")
    }

    for (load, dbm) in [(1001, -65), (-1, -65), (1000, 1), (1000, -128)] {
      expect is_invalid(send("a", plan_elm_with_lab(load, dbm)), id: 1)
    }
  })
}
