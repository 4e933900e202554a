// The `replan` call.
import server/scenarios
import /src/main { with_server }
import ./client {
  applied, apply, changes, code_of, even_if_worse, keeping, outline, replan, send, status,
  status_of,
}
import ./schools { allowing, open_oak_with_b_changed, plan_box, plan_elm, plan_fir }

with scenarios

test "a replan works around a point that's kept, for that call alone, and records nothing" {
  with_server(() => {
    open_oak_with_b_changed()
    expect send("a", keeping("b", replan("oak"))) == [
      `{"reply":"opened","id":3,"score":1166,"clusters":1}`,
      `{"reply":"cluster","id":3,"points":["a","c","d"],"before":506,"after":0,`
        + changes("c 6/20")
        + "}",
      `{"reply":"done","id":3,"before":1166,"after":660,"changed":1,"not_allowed":[]}`,
    ]

    replies = send("a", replan("oak"))
    expect replies[1].contains(changes("b 6/20, d 6/20"))
    expect replies[2]
      == `{"reply":"done","id":3,"before":1166,"after":66,"changed":2,"not_allowed":[]}`
    expect status_of("oak") == [status(1496, 1166, 1, "b 11/20")]
  })
}

test "a kept point counts as pinned, so it's in no cluster and isn't named as not allowed" {
  with_server(() => {
    _ = send("a", plan_fir(1))
    expect send("a", keeping(`lab","office","lab`, replan("fir"))) == [
      `{"reply":"opened","id":3,"score":10800,"clusters":0}`,
      `{"reply":"done","id":3,"before":10800,"after":10800,"changed":0,"not_allowed":[]}`,
    ]

    expect send("a", apply("fir", "lab 6")) == [applied(10800, 0, 0)]
  })
}

test "a replan moves changed points again when no change is left" {
  with_server(() => {
    open_oak_with_b_changed()
    expect send("a", apply("oak", "c 11")) == [applied(1166, 1100, 0)]
    replies = send("a", replan("oak"))
    expect replies[1].contains(changes("b 6/20, c 6/20"))
    expect replies[2]
      == `{"reply":"done","id":3,"before":1100,"after":110,"changed":2,"not_allowed":[]}`
    expect send("a", apply("oak", "b 6/20, c 6/20")) == [applied(1100, 110, 0)]
    expect code_of(send("a", keeping("z", replan("oak")))) == "invalid"
  })
}

test "a change that a replan frees is only spent by the next replan" {
  with_server(() => {
    _ = send("a", allowing("1", plan_elm).replace(`"channel":3,`, `"channel":6,`))
    expect send("a", even_if_worse(apply("elm", "lab 1/20"))) == [applied(160000, 179800, 0)]
    replies = send("a", replan("elm"))
    expect replies[1].contains(changes("lab 6/20")) and replies[2].contains(changes(""))
    expect send("a", apply("elm", "lab 6/20")) == [applied(179800, 160000, 1)]
    expect send("a", replan("elm"))[3]
      == `{"reply":"done","id":3,"before":160000,"after":0,"changed":1,"not_allowed":[]}`
  })
}

test "a replan never moves a point back to a setting that isn't allowed, though I can" {
  with_server(() => {
    expect send("a", plan_box)[2]
      == `{"reply":"done","id":1,"before":420,"after":420,"changed":0,"not_allowed":["a"]}`
    expect send("a", even_if_worse(apply("box", "a 1/20"))) == [applied(420, 770, 0)]
    expect send("a", replan("box"))[2]
      == `{"reply":"done","id":3,"before":770,"after":770,"changed":0,"not_allowed":[]}`
    expect send("a", apply("box", "a 13/20")) == [applied(770, 420, 1)]
  })
}

test "a replan cancels a running plan, unless it's refused" {
  with_server(() => {
    expect outline(send("a", "{plan_fir(1)}\n{replan("fir")}"))
      == ["opened 1", "error 1", "opened 3", "cluster 3", "done 3"]
    expect outline(send("a", "{plan_fir(1)}\n{keeping("z", replan("fir"))}"))
      == ["opened 1", "error 3", "cluster 1", "done 1"]
  })
}
