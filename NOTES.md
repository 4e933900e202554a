# Notes

## Open questions
None.

## Rules that must always hold
1. An access point that I pinned never changes, however I mix my calls.
2. No more access points are changed than I allowed, by all of a plan's clusters together or by any mix
   of calls.
3. A plan or a replan never scores worse than what I have now, even if I apply only some of its clusters.
4. Neighbors whose channels overlap, even partly, count as interference.
5. A point is only ever moved to a channel and a width that I allowed, unless I put it back as I sent it.
6. A quick call and a plan use the same measure, so their numbers agree.
7. I get each cluster's plan when it's ready, and my quick calls don't wait for a search.
8. A blank line never costs me a school or a plan. Once a connection has sent a call, no mistake in a line
   of up to 16 MiB costs me a school, a change or a plan.
9. Points that can't change never take changes away from those that can.
10. A refused `apply` leaves the school exactly as it was, and a refused call cancels nothing.
11. `apply` accepts any of a plan's or a replan's clusters, in any order, if I've applied nothing else
    since that call. But `apply` goes by the limit in force, so it may refuse them if I lower the limit
    after that plan has ended.
12. A `limit` call never moves a point or changes a score.
13. With nothing changed or kept, a `replan` after a `limit` gives the same plan as a `plan` call with
    that `max_changes`.
14. A call that's been read but doesn't fit in memory costs me no school other than the one that it names.
15. I have 30 minutes to act on a plan after it ends.

## Other rules
- Between plans with the same score, the search prefers fewer changes. But a cluster with some of its
  share to spare spends it to get a point off a setting that isn't allowed, if the score is no worse.
- A point may stay on a setting that isn't allowed, since moving it could break the limit or make the
  score worse. `not_allowed` names it.
- Width is worth nothing in the score, so a plan narrows a point whenever that helps. `min_width` keeps
  a busy room wide.
- A point that changes gets the widest allowed setting that adds no interference. No point is changed
  just to widen it.
- Each radio is a point, and one change. So retuning both radios of a dual-band access point is two.
- A point never changes band, and stays as it is if its band has nothing allowed.
- Pinned points don't join clusters together. Interference between two of them is in the school's score,
  but in no cluster's.
- A share that a cluster's search leaves unused isn't passed on, so a plan may use fewer changes than
  it could. Getting each cluster when it's ready matters more.
- A repeated measurement, a point that hears itself and a channel that doesn't exist are refused.
  Channel 14 and 320 MHz channels count as not existing.
- `score` objects to a pinned point, or to a setting that isn't allowed, even if that's the setting that
  I sent. `try` gives the objection that `apply` would make.
- An `apply` is made up of whole clusters if its entries, in any order, are just the `changes` of some
  clusters that the running plan has sent. One that I've applied already still counts. Any other entry
  spoils that, even one that moves nothing.
- A replan that moves a point back to the setting that I sent doesn't spend the change that this frees.
- A replan never moves a point back to a sent setting that isn't allowed. Only I do that, by `apply`.
- A replan treats a free move as a change when it chooses between plans with the same score.
- `keep` may name a point twice, or a pinned one. `not_allowed` doesn't name a kept point.
- A `replan` that's refused before `opened`, even as `full`, leaves an earlier plan running.
- A quick call that gets `full` changes nothing.
- A `plan` call that's refused before `opened`, even as `full`, leaves an earlier school of that name open.
- A `plan` that gets `full` after `opened` closes its school. That frees its memory, and I already hold
  any clusters that I applied from it.
- A `limit` below the changed points, or below what a running plan needs, is refused. A running plan that
  doesn't fit a lowered limit is canceled. Otherwise rules 2 and 11 would break.
- A running replan needs a limit that covers the points that were changed when it began, and each other
  point that its clusters move. One that it moves back to the setting that I sent still counts.
- A connection's schools take turns, and each starts its smallest clusters first.
- Canceling a plan doesn't interrupt the clusters that are being searched, so the next plan may wait a
  few seconds for them.
- A client that closes its sending side still gets its plans. A shutdown doesn't wait for a plan to finish.
- A line may pause for up to a minute, and has five minutes in all to arrive.
- A client that stops reading its replies for a minute is dropped.
- There's no memory quota, so one client can fill memory for everyone. README.md says what happens
  when memory runs out, and that limit is enough.
- Anyone who can reach the port may call. A connection only sees the schools that it sent.
