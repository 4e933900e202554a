import format
import ./protocol { ClusterPlan, NewSetting, WantedSetting }
import ./samples { describe, hears, point }

// Opens a school with three clusters: a and b, c alone and d alone. Each has a use for a change.
fn Session.open_sample(edit self, id: Int, max_changes: Int) {
  points = [point("a", 1), point("b", 1), point("c", 3), point("d", 4)]
  description = format.Flat(describe(points, [hears("a", "b")], max_changes))
  _ = @answer(:plan(PlanCall { id, school: "s{id}", description }))
}

fn Session.must_start_job(edit self) -> Job { @start_job() else panic("a job should be waiting") }

test "a cluster is sent as soon as it's solved, and the totals only after the last" {
  var session = Session()
  session.open_sample(1, max_changes: 2)
  survey = session.must_start_job()
  expect session.finish_job(survey.run()) == []

  jobs = List.filled_by(3, _ => session.must_start_job())
  expect session.start_job() is none
  expect session.finish_job(jobs[2].run()) is [:cluster(first)] and first.points == ["a", "b"]
  expect session.finish_job(jobs[0].run()) is [:cluster(_)]
  expect session.is_planning()
  expect session.finish_job(jobs[1].run()) is [:cluster(_), :done(done)] and done.changed == 2
  expect not session.is_planning()
}

test "a job that runs out of memory ends its own plan, and no other" {
  var session = Session()
  for id in 1..=2 { session.open_sample(id, max_changes: 2) }
  for _ in 1..=2 { _ = session.finish_job(session.must_start_job().run()) }
  jobs = List.filled_by(6, _ => session.must_start_job())

  expect session.finish_job(jobs[0].out_of_memory()) == [:error(protocol.short_of_memory(1))]
  expect session.finish_job(jobs[2].out_of_memory()) == []
  expect session.find("s1") is none

  replies = [1, 3, 4, 5].flat_map(at => session.finish_job(jobs[at].run()))
  expect replies is [:cluster(_), :cluster(_), :cluster(_), :done(done)] and done.id == 2
  expect not session.is_planning()
}

fn apply_call(id: Int, name: Str, changes: [NewSetting]) -> Call {
  wanted = changes.map(each => WantedSetting {
    point: each.point,
    channel: each.channel,
    width: each.width,
  })

  :apply(ChangesCall { id, school: name, changes: wanted, even_if_worse: true })
}

fn Session.must_solve(edit self, job: Job) -> ClusterPlan {
  [:cluster(part), ..] = @finish_job(job.run()) else panic("the job should solve a cluster")
  part
}

// Opens a school of three pairs, whose points all have to move, and returns a job for each pair.
fn Session.open_pairs(edit self) -> List<Job> {
  points = List.filled_by(6, at => point("p{at}", 3))
  measurements = [hears("p0", "p1"), hears("p2", "p3"), hears("p4", "p5")]
  description = format.Flat(describe(points, measurements))
  _ = @answer(:plan(PlanCall { id: 1, school: "elm", description }))
  _ = @finish_job(@must_start_job().run())
  List.filled_by(3, _ => @must_start_job())
}

test "applying whole clusters leaves their plan running, in any order and even twice" {
  var session = Session()
  jobs = session.open_pairs()
  [a, b] = session.must_solve(jobs[0]).changes else panic("both points move")
  [c, d] = session.must_solve(jobs[1]).changes else panic("both points move")
  for _ in 0..2 {
    changes = each<List<NewSetting>>([b, a], [c, d], [d, a, c, b])
    expect session.answer(apply_call(2, "elm", changes)) is [:applied(_)]
  }

  expect session.finish_job(jobs[2].run()) is [:cluster(_), :done(done)] and done.changed == 6
}

test "any other apply that moves a point cancels the plan, whose jobs then count for nothing" {
  var session = Session()
  jobs = session.open_pairs()
  [a, b] = session.must_solve(jobs[0]).changes else panic("both points move")
  var ahead = copy session
  [c, d] = ahead.must_solve(jobs[1]).changes else panic("both points move")
  staying = NewSetting { ..c, channel: 3 }
  elsewhere = NewSetting { ..b, channel: a.channel }
  changes = each<List<NewSetting>>([a], [a, elsewhere], [a, b, c], [c, d], [a, b, staying])
  expect session.answer(apply_call(2, "elm", changes)) is [:error(refusal), :applied(_)]
    and refusal.id == 1
    and refusal.code == :canceled

  expect not session.is_planning()
  expect session.finish_job(jobs[1].run()) == []
  expect session.finish_job(jobs[2].out_of_memory()) == []
  expect session.find("elm") is not none
}

test "undoing a cluster cancels its plan" {
  var session = Session()
  jobs = session.open_pairs()
  changes = session.must_solve(jobs[0]).changes
  _ = session.answer(apply_call(2, "elm", changes))
  undo = changes.map(change => NewSetting { ..change, channel: 3 })
  expect session.answer(apply_call(3, "elm", undo)) is [:error(_), :applied(_)]
}

fn replan_call(id: Int, name: Str) -> Call { :replan(ReplanCall { id, school: name }) }

test "a replan cancels the running plan, and gets nothing from its jobs" {
  var session = Session()
  jobs = session.open_pairs()
  expect session.answer(replan_call(2, "elm")) is [:error(refusal), :opened(_)]
    and refusal.id == 1
    and refusal.code == :canceled

  expect session.finish_job(jobs[0].run()) == []
  expect session.finish_job(jobs[1].out_of_memory()) == []
  expect session.run_jobs() is [:cluster(_), :cluster(_), :cluster(_), :done(done)] and done.id == 2
}

test "a replan that runs out of memory leaves its school open, with its changes" {
  var session = Session()
  jobs = session.open_pairs()
  changes = session.must_solve(jobs[0]).changes
  _ = session.answer(apply_call(2, "elm", changes))
  _ = session.answer(replan_call(3, "elm"))
  _ = session.finish_job(session.must_start_job().run())
  later = List.filled_by(2, _ => session.must_start_job())

  expect session.finish_job(later[0].out_of_memory()) == [:error(protocol.short_of_memory(3))]
  expect session.finish_job(later[1].run()) == []
  expect not session.is_planning() and session.start_job() is none
  expect session.answer(:status(SchoolCall { id: 4, school: "elm" })) is [:status(status)]
    and status.changes == changes
}

test "with nothing changed or kept, a replan gives the same plan" (seed: u32) {
  var session = Session()
  description = format.Flat(samples.random_school(seed, 20))
  planned = session.run_call(:plan(PlanCall { id: 1, school: "elm", description }))
  expect session.run_call(replan_call(1, "elm")) == planned
}

test "schools take turns" {
  var session = Session(), tickets = List<Int>()
  session.open_sample(1, max_changes: 3)
  session.open_sample(2, max_changes: 3)
  while session.start_job() is some(job) {
    tickets.push(job.ticket)
    _ = session.finish_job(job.run())
  }

  expect tickets == [0, 1, 0, 1, 0, 1, 0, 1]
}

type Pick = Int where 0 <= it <= 5
type Action = plan(Pick, u8) | close(Pick) | start | finish(Pick)
type Actions = List<Action> where it.size <= 60

fn plan_call(id: Int, name: Pick, seed: Int) -> Call {
  :plan(PlanCall {
    id,
    school: "s{name % 2}",
    description: format.Flat(samples.random_school(seed, 8)),
  })
}

fn Session.run_jobs(edit self) -> List<Reply> {
  var replies = List<Reply>()
  while @start_job() is some(job) { replies.append(@finish_job(job.run())) }
  replies
}

fn Session.run_call(edit self, call: Call) -> List<Reply> {
  first = @answer(call)
  first + @run_jobs()
}

// The replies to a call that has a connection to itself.
fn replies_alone(call: Call) -> List<Reply> {
  var session = Session()
  session.run_call(call)
}

fn id_of(reply: Reply) -> Int? {
  match reply {
    :opened(each) => each.id
    :cluster(each) => each.id
    :done(each) => each.id
    :scored(each) => each.id
    :applied(each) => each.id
    :tried(each) => each.id
    :status(each) => each.id
    :closed(each) => each.id
    :error(each) => each.id
  }
}

// The proofs take it that each job is run once, and that its outcome reaches its own plan.
test "however jobs and calls interleave, a plan is what it would be alone, or is canceled" (
  actions: Actions,
) {
  var session = Session(), running = List<Job>(), replies = List<Reply>()
  var calls = Map<Int, Call>(), latest = Map<Int, Int>()
  for id, action in actions {
    match action {
      :plan(name, seed) => {
        calls[id] = plan_call(id, name, seed)
        latest[name % 2] = id
        replies.append(session.answer(calls[id]))
      }
      :close(name) => if latest.swap_remove(name % 2) is not none {
        replies.append(session.answer(:close(SchoolCall { id, school: "s{name % 2}" })))
      }
      :start => if session.start_job() is some(job) { running.push(job) }
      :finish(pick) => if not running.is_empty() {
        replies.append(session.finish_job(running.remove(pick % running.size).run()))
      }
    }
  }

  loop {
    while session.start_job() is some(job) { running.push(job) }
    job = running.pop() else break
    replies.append(session.finish_job(job.run()))
  }

  expect not session.is_planning()
  for id, call in calls {
    var own = replies.filter(reply => id_of(reply) == id)
    alone = replies_alone(call)
    last = own.pop() else panic("every plan call is answered")
    if last is :error(refusal) {
      expect refusal.code == :canceled and not latest.values().has(id)
    } else {
      expect last == alone.last() and own.size == alone.size - 1
    }

    expect own.first() == alone.first()
    expect own.all(
      reply => alone[..alone.size - 1].has(reply) and own.count(each => each == reply) == 1
    )
  }
}

test "a cluster's before and after count just the measurements that involve its points" (
  seed: u32,
) {
  description = samples.random_school(seed, 12)
  call = Call.plan(PlanCall { id: 1, school: "elm", description: format.Flat(description) })
  for reply in replies_alone(call) {
    :cluster(part) = reply else continue
    var alone = copy description
    alone.measurements.retain(each => part.points.has(each.point) or part.points.has(each.hears))
    school = School(alone)
    var settings = school.current_settings()
    expect part.before == school.score(settings)
    for named in part.changes {
      change = school.parse_change(settings, named.point, named.channel, named.width)
      settings[change.point] = change.setting
    }

    expect part.after == school.score(settings)
  }
}
