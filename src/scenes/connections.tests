// Several connections, none of which may affect another.
import format
import json
import tasks
import server/scenarios
import /src/main { with_server }
import /src/protocol
import /src/samples
import ./client {
  apply, changes, close_school, limit, outline, replan, score, send, status, status_call,
}
import ./schools { plan_empty, plan_fir, plan_oak }

with scenarios

test "a connection can't see another's school" {
  with_server(() => {
    _ = send("a", plan_fir(1))
    expect send("b", score("fir", "lab", 6))[0].contains(`"code":"unknown_school"`)
  })
}

test "another connection can't close or replace a school, or tell that it exists" {
  with_server(() => {
    calls = [
      score("fir", "lab", 6),
      close_school("fir"),
      plan_empty("fir"),
      score("fir", "lab", 6),
      close_school("fir"),
    ]
    unaware = calls.flat_map(call => send("b", call))
    _ = send("a", plan_fir(1))
    expect calls.flat_map(call => send("c", call)) == unaware
    expect send("a", score("fir", "lab", 6))
      == [`{"reply":"scored","id":9,"before":10800,"after":0}`]
  })
}

test "clients that plan several schools at once get the plans that they'd get alone" {
  with_server(() => {
    calls = List.filled_by(3, i => protocol.Call.plan(protocol.PlanCall {
      id: i,
      school: "s{i}",
      description: format.Flat(samples.random_school(i, 12)),
    }))

    lines = calls.map(call => json.encode(call))
    alone = lines.flat_map(line => send("alone", line)).sorted()
    expect alone.count(line => line.contains(`"point":`)) >= 3

    together =
      simulate(only: [], () => tasks.map_index(2, i => send("client-{i}", lines.join("\n"))))
    for replies in together { expect replies.sorted() == alone }
  })
}

test "two clients that use the same school name at once each get their own plan" {
  with_server(() => {
    lines = [plan_fir(1), plan_fir(1, max_changes: 0)]
    together = simulate(only: [], () => tasks.map_index(2, i => send("client-{i}", lines[i])))
    for i, replies in together {
      expect outline(replies) == ["opened 1", "cluster 1", "done 1"]
      expect replies[2].contains(`"changed":` + "{1 - i}")
    }
  })
}

test "two clients that change schools of the same name at once each keep their own changes" {
  with_server(() => {
    lists = ["b 11/20", "c 6/20"]
    lines = lists.map(list => "{plan_oak}\n{apply("oak", list)}\n{replan("oak")}")
    alone = lines.map(line => send("alone", line).last())
    together = simulate(only: [], () => tasks.map_index(2, i => send("client-{i}", lines[i])))
    for i, list in lists {
      expect together[i].last() == alone[i]
      expect send("client-{i}", status_call("oak"))[0].contains(changes(list))
    }
  })
}

test "two clients that limit schools of the same name at once each keep their own limit" {
  with_server(() => {
    lines = ["3", "7"].map(max_changes => "{plan_oak}\n{limit("oak", max_changes)}")
    _ = simulate(only: [], () => tasks.map_index(2, i => send("client-{i}", lines[i])))
    for i, left in [3, 7] {
      expect send("client-{i}", status_call("oak")) == [status(1496, 1496, left, "")]
    }
  })
}
