import format
import ./samples { describe, hears, point }

// Opens a school with three clusters: a and b, c alone and d alone. Each has a use for a change.
fn Session.open_sample(edit self, id: Int, max_changes: Int) {
  points = [point("a", 1), point("b", 1), point("c", 3), point("d", 4)]
  description = format.Flat(describe(points, [hears("a", "b")], max_changes))
  _ = @answer(:plan(PlanCall { id, school: "s{id}", description }))
}

fn Session.must_start_job(edit self) -> Job { @start_job() else panic("a job should be waiting") }

test "a cluster is sent as soon as it's solved, and the totals only after the last" {
  var session = Session()
  session.open_sample(1, max_changes: 2)
  survey = session.must_start_job()
  expect session.finish_job(survey.run()) == []

  jobs = List.filled_by(3, _ => session.must_start_job())
  expect session.start_job() is none
  expect session.finish_job(jobs[2].run()) is [:cluster(first)] and first.points == ["a", "b"]
  expect session.finish_job(jobs[0].run()) is [:cluster(_)]
  expect session.is_planning()
  expect session.finish_job(jobs[1].run()) is [:cluster(_), :done(done)] and done.changed == 2
  expect not session.is_planning()
}

test "schools take turns" {
  var session = Session(), tickets = List<Int>()
  session.open_sample(1, max_changes: 3)
  session.open_sample(2, max_changes: 3)
  while session.start_job() is some(job) {
    tickets.push(job.ticket)
    _ = session.finish_job(job.run())
  }

  expect tickets == [0, 1, 0, 1, 0, 1, 0, 1]
}
