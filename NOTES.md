# Notes

## Open questions
None.

## Rules that must always hold
1. An access point that I pinned never changes.
2. All of a school's clusters together change no more access points than I allowed.
3. A plan never scores worse than what I have now, even if I apply only some of its clusters.
4. Neighbors whose channels overlap, even partly, count as interference.
5. A point is only ever moved to a channel and a width that I allowed.
6. A quick call and a plan use the same measure, so their numbers agree.
7. I get each cluster's plan when it's ready, and my quick calls don't wait for a search.
8. A blank line never costs me a school or a plan.
9. Points that can't change never take changes away from those that can.

## Other rules
- Between plans with the same score, the search prefers fewer changes. But a cluster with some of its
  share to spare spends it to get a point off a setting that isn't allowed, if the score is no worse.
- A point may stay on a setting that isn't allowed, since moving it could break the limit or make the
  score worse. `not_allowed` names it.
- Width is worth nothing in the score, so a plan narrows a point whenever that helps. `min_width` keeps
  a busy room wide.
- A point that changes gets the widest allowed setting that adds no interference. No point is changed
  just to widen it.
- Each radio is a point, and one change. So retuning both radios of a dual-band access point is two.
- A point never changes band, and stays as it is if its band has nothing allowed.
- Pinned points don't join clusters together. Interference between two of them is in the school's score,
  but in no cluster's.
- A share that a cluster's search leaves unused isn't passed on, so a plan may use fewer changes than
  it could. Getting each cluster when it's ready matters more.
- A repeated measurement, a point that hears itself and a channel that doesn't exist are refused.
  Channel 14 and 320 MHz channels count as not existing.
- A `score` call with no `width` keeps the point's own.
- A `plan` call that's refused before `opened` leaves an earlier school of that name open.
- A connection's schools take turns, and each starts its smallest clusters first.
- Closing or replacing a school doesn't interrupt the clusters that are being searched, so the next
  plan may wait a few seconds for them.
- A client that closes its sending side still gets its plans. A shutdown doesn't wait for a plan to finish.
- A client that stops for a minute partway through a line, or in reading its replies, is dropped.
- There's no memory quota, so one client can fill memory for everyone. README.md says what happens
  when memory runs out, and that limit is enough.
- Anyone who can reach the port may call. A connection only sees the schools that it sent.
