import format
import random { Rng }
import ./protocol { ClusterPlan, NewSetting, WantedSetting }
import ./radio { Band }
import ./samples { describe, hears, point }
import ./school { Description, Name, Objection, Point }

fn plan_call(id: Int, name: Str, description: Description) -> Call {
  :plan(PlanCall { id, school: name, description: format.Flat(description) })
}

fn replan_call(id: Int, name: Str) -> Call { :replan(ReplanCall { id, school: name }) }

fn limit_call(id: Int, name: Str, max_changes: Int) -> Call {
  :limit(LimitCall { id, school: name, max_changes })
}

fn apply_call(id: Int, name: Str, changes: [NewSetting]) -> Call {
  wanted = changes.map(each => WantedSetting {
    point: each.point,
    channel: each.channel,
    width: each.width,
  })

  :apply(ChangesCall { id, school: name, changes: wanted, even_if_worse: true })
}

fn id_of(reply: Reply) -> Int? {
  match reply {
    :opened(each) => each.id
    :cluster(each) => each.id
    :done(each) => each.id
    :scored(each) => each.id
    :applied(each) => each.id
    :tried(each) => each.id
    :status(each) => each.id
    :limited(each) => each.id
    :closed(each) => each.id
    :error(each) => each.id
  }
}

fn Session.must_start_job(edit self) -> Job { @start_job() else panic("a job should be waiting") }

fn Session.must_solve(edit self, job: Job) -> ClusterPlan {
  [:cluster(part), ..] = @finish_job(job.run()) else panic("the job should solve a cluster")
  part
}

fn Session.run_jobs(edit self) -> List<Reply> {
  var replies = List<Reply>()
  while @start_job() is some(job) { replies.append(@finish_job(job.run())) }
  replies
}

fn Session.run_call(edit self, call: Call) -> List<Reply> {
  first = @answer(call)
  first + @run_jobs()
}

// The replies to a call that has a connection to itself.
fn replies_alone(call: Call) -> List<Reply> {
  var session = Session()
  session.run_call(call)
}

// Opens a school with three clusters: a and b, c alone and d alone. Each has a use for a change.
fn Session.open_three_clusters(edit self, id: Int, max_changes: Int) {
  points = [point("a", 1), point("b", 1), point("c", 3), point("d", 4)]
  _ = @answer(plan_call(id, "s{id}", describe(points, [hears("a", "b")], max_changes)))
}

// Opens a school of three pairs, whose points all have to move, and returns a job for each pair.
fn Session.open_pairs(edit self) -> List<Job> {
  points = List.filled_by(6, at => point("p{at}", 3))
  measurements = [hears("p0", "p1"), hears("p2", "p3"), hears("p4", "p5")]
  _ = @answer(plan_call(1, "pine", describe(points, measurements)))
  _ = @finish_job(@must_start_job().run())
  List.filled_by(3, _ => @must_start_job())
}

test "a cluster is sent as soon as it's solved, and the totals only after the last" {
  var session = Session()
  session.open_three_clusters(1, max_changes: 2)
  survey = session.must_start_job()
  expect session.finish_job(survey.run()) == []

  jobs = List.filled_by(3, _ => session.must_start_job())
  expect session.start_job() is none
  expect session.finish_job(jobs[2].run()) is [:cluster(first)] and first.points == ["a", "b"]
  expect session.finish_job(jobs[0].run()) is [:cluster(_)]
  expect session.is_planning()
  expect session.finish_job(jobs[1].run()) is [:cluster(_), :done(done)] and done.changed == 2
  expect not session.is_planning()
}

test "a job that runs out of memory ends its own plan, and no other" {
  var session = Session()
  for id in 1..=2 { session.open_three_clusters(id, max_changes: 2) }
  for _ in 1..=2 { _ = session.finish_job(session.must_start_job().run()) }
  jobs = List.filled_by(6, _ => session.must_start_job())

  expect session.finish_job(Outcome.out_of_memory(jobs[0].ticket))
    == [:error(protocol.short_of_memory(1))]
  expect session.finish_job(Outcome.out_of_memory(jobs[2].ticket)) == []
  expect session.find("s1") is none

  replies = [1, 3, 4, 5].flat_map(at => session.finish_job(jobs[at].run()))
  expect replies is [:cluster(_), :cluster(_), :cluster(_), :done(done)] and done.id == 2
  expect not session.is_planning()
}

test "applying whole clusters leaves their plan running, in any order and even twice" {
  var session = Session()
  jobs = session.open_pairs()
  [a, b] = session.must_solve(jobs[0]).changes else panic("both points move")
  [c, d] = session.must_solve(jobs[1]).changes else panic("both points move")
  for _ in 0..2 {
    changes = each<List<NewSetting>>([b, a], [c, d], [d, a, c, b])
    expect session.answer(apply_call(2, "pine", changes)) is [:applied(_)]
  }

  expect session.finish_job(jobs[2].run()) is [:cluster(_), :done(done)] and done.changed == 6
}

test "any other apply that moves a point cancels the plan, whose jobs then count for nothing" {
  var session = Session()
  jobs = session.open_pairs()
  [a, b] = session.must_solve(jobs[0]).changes else panic("both points move")
  var ahead = copy session
  [c, d] = ahead.must_solve(jobs[1]).changes else panic("both points move")
  staying = NewSetting { ..c, channel: 3 }
  elsewhere = NewSetting { ..b, channel: a.channel }
  changes = each<List<NewSetting>>([a], [a, elsewhere], [a, b, c], [c, d], [a, b, staying])
  expect session.answer(apply_call(2, "pine", changes)) is [:error(refusal), :applied(_)]
    and refusal.id == 1
    and refusal.code == :canceled

  expect not session.is_planning()
  expect session.finish_job(jobs[1].run()) == []
  expect session.finish_job(Outcome.out_of_memory(jobs[2].ticket)) == []
  expect session.find("pine") is not none
}

test "undoing a cluster cancels its plan" {
  var session = Session()
  jobs = session.open_pairs()
  changes = session.must_solve(jobs[0]).changes
  _ = session.answer(apply_call(2, "pine", changes))
  undo = changes.map(change => NewSetting { ..change, channel: 3 })
  expect session.answer(apply_call(3, "pine", undo)) is [:error(_), :applied(_)]
}

test "a replan cancels the running plan, and gets nothing from its jobs" {
  var session = Session()
  jobs = session.open_pairs()
  expect session.answer(replan_call(2, "pine")) is [:error(refusal), :opened(_)]
    and refusal.id == 1
    and refusal.code == :canceled

  expect session.finish_job(jobs[0].run()) == []
  expect session.finish_job(Outcome.out_of_memory(jobs[1].ticket)) == []
  expect session.run_jobs() is [:cluster(_), :cluster(_), :cluster(_), :done(done)] and done.id == 2
}

test "a replan that runs out of memory leaves its school open, with its changes" {
  var session = Session()
  jobs = session.open_pairs()
  changes = session.must_solve(jobs[0]).changes
  _ = session.answer(apply_call(2, "pine", changes))
  _ = session.answer(replan_call(3, "pine"))
  _ = session.finish_job(session.must_start_job().run())
  later = List.filled_by(2, _ => session.must_start_job())

  expect session.finish_job(Outcome.out_of_memory(later[0].ticket))
    == [:error(protocol.short_of_memory(3))]
  expect session.finish_job(later[1].run()) == []
  expect not session.is_planning() and session.start_job() is none
  expect session.answer(:status(SchoolCall { id: 4, school: "pine" })) is [:status(status)]
    and status.changes == changes
}

test "with nothing changed or kept, a replan gives the same plan" (seed: u32) {
  var session = Session()
  planned = session.run_call(plan_call(1, "pine", samples.random_school(seed, 20)))
  expect session.run_call(replan_call(1, "pine")) == planned
}

test "with nothing changed or kept, a replan after a limit is the plan for that limit" (seed: u32) {
  sent = samples.random_school(seed, 12)
  var session = Session()
  _ = session.run_call(plan_call(1, "pine", sent))
  for limit in [0, sent.max_changes + 1, sent.max_changes / 2, Int.max_value()] {
    expect session.answer(limit_call(2, "pine", limit))
      == [:limited(Limited { id: 2, left: limit })]
    planned = replies_alone(plan_call(1, "pine", Description { ..sent, max_changes: limit }))
    expect session.run_call(replan_call(1, "pine")) == planned
  }
}

fn is_repaired(replies: [Reply]) -> Bool {
  replies.last() is some(:done(done)) and done.after == 0 and done.changed <= 24
}

test "a school that's nearly right is repaired, however many changes are allowed" {
  (a, b) = each((4, 37), (13, 13))
  sent = samples.nearly_right(a, b, max_changes: each(24, 40, 60, 120))
  expect is_repaired(replies_alone(plan_call(1, "pine", sent)))
}

test "a replan repairs it too, after its limit is raised" {
  var session = Session()
  replies = session.run_call(plan_call(1, "pine", samples.nearly_right(4, 37, max_changes: 0)))
  expect replies[0] is :opened(opened) and opened.score == 36960
  for (a, b) in [(4, 37), (13, 13)] {
    _ = session.run_call(plan_call(1, "pine", samples.nearly_right(a, b, max_changes: 0)))
    _ = session.answer(limit_call(2, "pine", 120))
    expect is_repaired(session.run_call(replan_call(3, "pine")))
  }
}

test "a running plan ends as it would have under any limit that it fits" {
  var session = Session()
  jobs = session.open_pairs()
  _ = session.must_solve(jobs[0])
  var undisturbed = copy session
  for limit in [2, each(6, 7, 500)] {
    expect session.answer(limit_call(2, "pine", limit))
      == [:limited(Limited { id: 2, left: limit })]
  }

  for job in jobs[1..] {
    expect session.finish_job(job.run()) == undisturbed.finish_job(job.run())
  }

  expect not session.is_planning()
}

test "a limit below what a running plan has sent is refused, and the plan carries on" {
  var session = Session()
  jobs = session.open_pairs()
  changes = session.must_solve(jobs[0]).changes
  expect session.answer(limit_call(2, "pine", 1)) fails Refusal { id: 2, code: :over_limit, .. }
  expect session.answer(apply_call(3, "pine", changes)) is [:applied(reply)] and reply.left == 97
  _ = session.must_solve(jobs[1])
  expect session.finish_job(jobs[2].run()) is [:cluster(_), :done(done)] and done.changed == 6
}

test "a running plan is canceled in place of a cluster that would take it over a lower limit" {
  var session = Session()
  jobs = session.open_pairs()
  first = session.must_solve(jobs[0]).changes
  limit = each(4, 5)
  _ = session.answer(limit_call(2, "pine", limit))
  second = session.must_solve(jobs[1]).changes
  expect session.finish_job(jobs[2].run()) is [:error(refusal)]
    and refusal.id == 1
    and refusal.code == :canceled

  expect not session.is_planning()
  expect session.answer(apply_call(3, "pine", first + second)) is [:applied(reply)]
    and reply.left == limit - 4
}

test "a running replan needs room for the points that were changed before it" {
  var session = Session()
  jobs = session.open_pairs()
  _ = session.answer(apply_call(2, "pine", session.must_solve(jobs[0]).changes))
  _ = session.answer(replan_call(3, "pine"))
  expect session.answer(limit_call(4, "pine", 1)) fails Refusal { id: 4, code: :over_limit, .. }
  expect session.answer(limit_call(4, "pine", 5)) == [:limited(Limited { id: 4, left: 3 })]

  replies = session.run_jobs()
  expect replies.sum(reply => if reply is :cluster(part) { part.changes.size } else { 0 }) == 2
  expect replies.last() is some(:error(refusal)) and refusal.id == 3 and refusal.code == :canceled
}

test "schools take turns" {
  var session = Session(), tickets = List<Int>()
  session.open_three_clusters(1, max_changes: 3)
  session.open_three_clusters(2, max_changes: 3)
  while session.start_job() is some(job) {
    tickets.push(job.ticket)
    _ = session.finish_job(job.run())
  }

  expect tickets == [0, 1, 0, 1, 0, 1, 0, 1]
}

type Pick = Int where 0 <= it <= 5
type Action = plan(Pick, u8) | close(Pick) | start | finish(Pick)
type Actions = List<Action> where it.size <= 60

// The proofs take it that each job is run once, and that its outcome reaches its own plan.
test "however jobs and calls interleave, a plan is what it would be alone, or is canceled" (
  actions: Actions,
) {
  var session = Session(), running = List<Job>(), replies = List<Reply>()
  var calls = Map<Int, Call>(), latest = Map<Int, Int>()
  for id, action in actions {
    match action {
      :plan(name, seed) => {
        calls[id] = plan_call(id, "s{name % 2}", samples.random_school(seed, 8))
        latest[name % 2] = id
        replies.append(session.answer(calls[id]))
      }
      :close(name) => if latest.swap_remove(name % 2) is not none {
        replies.append(session.answer(:close(SchoolCall { id, school: "s{name % 2}" })))
      }
      :start => if session.start_job() is some(job) { running.push(job) }
      :finish(pick) => if not running.is_empty() {
        replies.append(session.finish_job(running.remove(pick % running.size).run()))
      }
    }
  }

  loop {
    while session.start_job() is some(job) { running.push(job) }
    job = running.pop() else break
    replies.append(session.finish_job(job.run()))
  }

  expect not session.is_planning()
  for id, call in calls {
    var own = replies.filter(reply => id_of(reply) == id)
    alone = replies_alone(call)
    last = own.pop() else panic("every plan call is answered")
    if last is :error(refusal) {
      expect refusal.code == :canceled and not latest.values().has(id)
    } else {
      expect last == alone.last() and own.size == alone.size - 1
    }

    expect own.first() == alone.first()
    expect own.all(
      reply => alone[..alone.size - 1].has(reply) and own.count(each => each == reply) == 1
    )
  }
}

test "a cluster's before and after count just the measurements that involve its points" (
  seed: u32,
) {
  description = samples.random_school(seed, 12)
  for reply in replies_alone(plan_call(1, "pine", description)) {
    :cluster(part) = reply else continue
    var alone = copy description
    alone.measurements.retain(each => part.points.has(each.point) or part.points.has(each.hears))
    school = School(alone)
    var settings = school.current_settings()
    expect part.before == school.score(settings)
    for named in part.changes {
      change = school.parse_change(settings, named.point, named.channel, named.width)
      settings[change.point] = change.setting
    }

    expect part.after == school.score(settings)
  }
}

// What a technician would keep on paper. It's written from README.md, with none of the server's
// code.
data Paper {
  sent: Description,
  points: List<Point>,  // as they stand
  limit: Int,
  running: Int? = none,        // the id of a plan that hasn't ended
  touched: Set<Text> = Set(),  // the points that were changed when it began, or that it moves
  is_outgrown: Bool = false,   // whether the limit was lowered below that after it had ended
  kept: List<Name> = [],
  clusters: List<ClusterPlan> = [],  // the latest plan's, until something else is applied
}

fn Paper.index_of(self, name: Str) -> Size {
  @points.find_where(each => each.name == name) else panic("only known points are named")
}

fn Paper.score(self, points: [Point]) -> Int {
  @sent.measurements.sum(heard => {
    (a, b) = (points[@index_of(heard.point)], points[@index_of(heard.hears)])
    top = min(10 * a.channel + a.width, 10 * b.channel + b.width)
    bottom = max(10 * a.channel - a.width, 10 * b.channel - b.width)
    mhz = (top - bottom) / 2 + if a.band == :ghz_2_4 { 2 } else { 0 }
    if a.band == b.band { max(heard.dbm + 95, 0) * (1 + a.load + b.load) * max(mhz, 0) } else { 0 }
  })
}

fn Paper.changed(self, points: [Point]) -> List<Point> {
  points.filter(each => not @sent.points.has(each))
}

fn Paper.left(self, points: [Point]) -> Int { @limit - @changed(points).size }

// These are the settings that `random_school` allows.
fn is_allowed(each: Point) -> Bool {
  each.width >= each.min_width
    and if each.band == :ghz_2_4 {
      each.width == 20 and each.channel is 1 | 6 | 11
    } else {
      (each.channel, each.width) is (36 | 40 | 44, 20) | (38, 40)
    }
}

fn Paper.after(self, changes: [NewSetting]) -> List<Point> {
  var points = copy @points
  for change in changes {
    edit each = points[@index_of(change.point)]
    each.channel = change.channel
    each.width = change.width
  }

  points
}

fn Paper.objection(self, next: [Point], even_if_worse: Bool) -> Objection? {
  if @changed(next).any(each => each.pinned) { return :pinned }
  if not @changed(next).all(each => is_allowed(each)) { return :not_allowed }
  if @left(next) < 0 { return :over_limit }
  if @score(next) > @score(@points) and not even_if_worse { :worse } else { none }
}

// The first point in a list that would get this objection by itself.
fn Paper.culprit(self, changes: [NewSetting], objection: Objection) -> Text? {
  if objection is :over_limit | :worse { return none }
  changes.first_where(change => @objection(@after([change]), true) == objection)?.point
}

fn Paper.is_whole_clusters(self, changes: [NewSetting]) -> Bool {
  changes.all(change => @clusters.any(part => {
    part.changes.has(change) and part.changes.all(each => changes.has(each))
  }))
}

fn setting_of(each: Point) -> NewSetting {
  NewSetting { point: each.name, channel: each.channel, width: each.width }
}

// Some points stay, some go back to what was sent, and most get one of these, of which one isn't
// allowed.
fn Paper.random_changes(self, edit rng: Rng) -> List<NewSetting> {
  settings: Map<Band, List<(Int, Int)>> = Map.of_pairs([
    (Band.ghz_2_4, [(1, 20), (6, 20), (11, 20), (4, 20)]),
    (Band.ghz_5, [(36, 20), (40, 20), (44, 20), (38, 40), (46, 40)]),
  ])

  var changes = List<NewSetting>()
  for at, each in @points {
    if not rng.chance(0.25) { continue }
    (channel, width) = rng.choice(settings[each.band]) else panic("each band has settings")
    changes.push(match rng.below(5) {
      0 => setting_of(each)
      1 => setting_of(@sent.points[at])
      else => NewSetting { point: each.name, channel, width }
    })
  }

  rng.shuffle(edit changes)
  changes
}

fn points_moved(replies: [Reply]) -> List<Text> {
  var names = List<Text>()
  for reply in replies {
    :cluster(part) = reply else continue
    for change in part.changes { names.push(change.point) }
  }

  names
}

// Takes the replies to the latest plan or replan.
fn Paper.note(edit self, replies: [Reply]) {
  for reply in replies {
    expect id_of(reply) == @running
    if reply is :opened(opened) { expect opened.score == @score(@points) }
    if reply is :cluster(part) {
      expect not part.points.any(name => @kept.has(name))
      @clusters.push(part)
      @touched.extend(points_moved([reply]))
    }

    if reply is :done(done) {
      changes = @clusters.flat_map(part => part.changes)
      expect done.after == @score(@after(changes)) and done.changed == changes.size
      @running = none
    }
  }
}

// Returns the replies that follow the running plan's `canceled`.
fn Paper.cancel(edit self, replies: [Reply]) -> List<Reply> {
  @clusters = []
  id = @running.take() else return replies
  expect replies[0] is :error(refusal) and refusal.id == id and refusal.code == :canceled
  replies[1..]
}

fn Paper.start(edit self, id: Int, kept: [Name], replies: [Reply]) {
  own = @cancel(replies)
  @running = id
  @kept = kept
  @is_outgrown = false
  @touched = Set.of(@changed(@points).map(each => Text(each.name)))
  @note(own)
}

// A job gives what it would with no limit in its way, unless that takes its plan over the limit.
fn Paper.finish(edit self, edit session: Session, job: Job) {
  var unlimited = copy session
  _ = unlimited.answer(limit_call(-1, "pine", Int.max_value()))
  unhindered = unlimited.finish_job(job.run())
  replies = session.finish_job(job.run())
  if @running is not none and @touched.union(Set.of(points_moved(unhindered))).size > @limit {
    sent_so_far = copy @clusters
    expect @cancel(replies) == []
    @clusters = sent_so_far
  } else {
    expect replies == unhindered
    @note(replies)
  }
}

fn Paper.set_limit(edit self, edit session: Session, limit: Int) {
  call = limit_call(-1, "pine", limit)
  if limit < @changed(@points).size or (@running is not none and limit < @touched.size) {
    expect session.answer(call) fails Refusal { id: -1, code: :over_limit, .. }
    return
  }

  // The clusters of a plan that has ended are no longer sure to be accepted.
  if @running is none and limit < @touched.size { @is_outgrown = true }
  @limit = limit
  expect session.answer(call) == [:limited(Limited { id: -1, left: @left(@points) })]
}

// Tries and then applies a list, and returns whether it was accepted.
fn Paper.apply(
  edit self,
  edit session: Session,
  changes: [NewSetting],
  even_if_worse: Bool,
) -> Bool {
  next = @after(changes)
  (before, after, left) = (@score(@points), @score(next), @left(next))
  objection = @objection(next, even_if_worse)
  wanted = changes.map(each => WantedSetting {
    point: each.point,
    channel: each.channel,
    width: if each.width == @points[@index_of(each.point)].width { none } else { each.width },
  })

  call = ChangesCall { id: -1, school: "pine", changes: wanted, even_if_worse }
  expect session.answer(:try_changes(call))
    == [:tried(Tried { id: -1, before, after, left, objection })]
  var replies = session.answer(:apply(call)) catch refusal {
    reason = objection else panic("it was refused with no objection")
    expect refusal.code.name == reason.name
    named = @points.filter(each => refusal.message.contains(each.name)).map(each => Text(each.name))
    expect named.size <= 1 and named.first() == @culprit(changes, reason)
    return false
  }

  if next != @points and not @is_whole_clusters(changes) { replies = @cancel(replies) }
  expect objection is none and replies == [:applied(Applied { id: -1, before, after, left })]
  @points = next
  true
}

fn work_through(seed: Int) {
  sent = samples.random_school(seed, 10)
  var rng = random.new(seed + 1), session = Session(), jobs = List<Job>()
  var paper = Paper { sent, points: sent.points, limit: sent.max_changes }
  for id in 0..70 {
    match if id == 0 { 0 } else { rng.below(34) } {
      0 => {
        paper.points = sent.points
        paper.limit = sent.max_changes
        paper.start(id, [], session.answer(plan_call(id, "pine", sent)))
      }
      1..=3 => {
        keep = sent.points.filter(_ => rng.chance(0.15)).map(each => copy each.name)
        paper.start(id, keep, session.answer(:replan(ReplanCall { id, school: "pine", keep })))
      }
      4..=9 => _ = paper.apply(edit session, paper.random_changes(edit rng), rng.chance(0.6))
      10..=15 => {
        var changes = paper.clusters.filter(_ => rng.chance(0.5)).flat_map(part => part.changes)
        rng.shuffle(edit changes)
        expect paper.apply(edit session, changes, even_if_worse: false) or paper.is_outgrown
      }
      16..=19 => paper.set_limit(edit session, rng.below(paper.limit + 3))
      else => {
        while session.start_job() is some(job) { jobs.push(job) }
        if jobs.is_empty() { continue }
        paper.finish(edit session, jobs.remove(rng.below(jobs.size)))
      }
    }

    changed = paper.changed(paper.points)
    expect changed.size <= paper.limit and not changed.any(each => each.pinned)
    expect session.is_planning() == (paper.running is not none)
    expect session.answer(:status(SchoolCall { id, school: "pine" })) == [
      :status(Status {
        id,
        before: paper.score(sent.points),
        after: paper.score(paper.points),
        left: paper.left(paper.points),
        changes: changed.map(each => setting_of(each)),
      }),
    ]
  }
}

test "however calls and jobs are mixed, a school stands as it does on paper" {
  for seed in 0..500 { work_through(seed) }
}
