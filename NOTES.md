# Notes

## Open questions
None.

## Rules that must always hold
1. An access point that I pinned never changes, however I mix my calls.
2. No more access points are changed than I allowed, by all of a plan's clusters together or by any mix
   of calls.
3. A plan or a replan never scores worse than what I have now, even if I apply only some of its clusters.
4. Neighbors whose channels overlap, even partly, count as interference.
5. A point is only ever moved to a channel and a width that I allowed in its own band, unless I put it
   back as I sent it. Only I do that, by `apply`, and a replan never does if that setting isn't allowed.
6. A quick call and a plan use the same measure, so their numbers agree.
7. I get each cluster's plan when it's ready, and my quick calls don't wait for a search.
8. A blank line never costs me a school or a plan. Once a connection has sent a call, no mistake in a line
   of up to 16 MiB costs me a school, a change or a plan. The exception to both is that the connection may
   be reset if memory runs out while a long line is still being read.
9. Points that can't change never take changes away from those that can.
10. A refused call leaves its school exactly as it was and cancels nothing, even if it's refused as `full`.
    That includes a `plan` or a `replan` that's refused before `opened`.
11. `apply` accepts any of a plan's or a replan's clusters, in any order, if I've applied nothing else
    since that call. But `apply` goes by the limit in force, so it may refuse them if I lower the limit
    after that plan has ended.
12. A `limit` call never moves a point or changes a score.
13. With nothing changed or kept, a `replan` after a `limit` gives the same plan as a `plan` call with
    that `max_changes`.
14. A call that doesn't fit in memory costs me no school other than the one that it names, with two
    exceptions. Two large searches that only fit one at a time may both get `full`, and each that's a
    `plan`'s then closes its own school. And a long line may have the connection reset while it's still
    being read.
15. I have 30 minutes to act on a plan after it ends.

## Other rules
- Between plans with the same score, the search prefers fewer changes, and counts a replan's free moves
  among them. But a cluster with some of its share to spare spends it to get a point off a setting that
  isn't allowed, if the score is no worse.
- Width is worth nothing in the score, so a plan narrows a point whenever that helps, down to its
  `min_width`. A point that changes gets the widest allowed setting that adds no interference, but no
  point is changed just to widen it.
- Pinned points don't join clusters together. Interference between two of them is in the school's score,
  but in no cluster's.
- An `apply` is made up of whole clusters if its entries, in any order, are just the `changes` of some
  clusters that the running plan has sent. One that I've applied already still counts. Any other entry
  spoils that, even one that moves nothing.
- `keep` may name a point twice, or a pinned one. `not_allowed` doesn't name a kept point.
- A connection's schools take turns, and each starts its smallest clusters first.
- Canceling a plan doesn't interrupt the clusters that are being searched, so the next plan may wait a
  few seconds for them.
- A shutdown doesn't wait for a plan to finish.
