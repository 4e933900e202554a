# Notes

## Open questions
- **Should a cluster's unused changes pass to another?** Today each share is fixed before the search,
  so no cluster waits for another. In 3,000 random schools of about 20 points, 49 ended with a change
  to spare that would have lowered the score, and 24 more with one that would have got a point off a
  setting that isn't allowed. The worst stopped at 7,200 with 6 of its 8 changes, where 7 reach 0.
  Passing them on means holding back some clusters until the others are done, or sending them twice.
- **How much memory should the server be able to count on?** A call or a search that runs short gets
  `full`. But with 16 clients each sending two 5 MB schools at once to a server with 256 MB, 4 were
  reset while their lines were being read. And one client can fill memory for everyone by opening many
  connections. Fewer connections, shorter lines or a quota would stop that, and turn some callers away.
- **What is a wide channel worth?** The spec only asks for less interference, and a narrower channel
  never interferes more. So the score gives nothing for width, and a plan narrows a point whenever
  that helps, even a hall of 300 devices from 80 MHz to 20 for neighbors at -94 dBm. A point's
  `min_width` keeps a busy room wide.
- **Must a point leave a channel that isn't allowed?** That could take more changes than the limit,
  or make the score worse, and the spec forbids both. So such a point may stay, and the plan names it.
- **Is a dual-band access point one change or two?** Each radio is a point of its own here, so it's
  two. That never lets more access points change than the limit says. But pinning one radio doesn't
  pin the other.
- **Who may call?** The spec has no accounts, so anyone who can reach the port may. A connection only
  sees the schools that it sent.

## Rules that must always hold
1. An access point that I pinned never changes.
2. All of a school's clusters together change no more access points than I allowed.
3. A plan never scores worse than what I have now, even if I apply only some of its clusters.
4. Neighbors whose channels overlap, even partly, count as interference.
5. A point is only ever moved to a channel and a width that I allowed.
6. A quick call and a plan use the same measure, so their numbers agree.
7. I get each cluster's plan when it's ready, and my quick calls don't wait for a search.
8. A blank line never costs me a school or a plan.
9. Points that can't change never take changes away from those that can.

## Other rules
- Between plans with the same score, the search prefers fewer changes. But a cluster with some of its
  share to spare spends it to get a point off a setting that isn't allowed, if the score is no worse.
- A point that changes gets the widest allowed setting that adds no interference. No point is changed
  just to widen it.
- A point never changes band, and stays as it is if its band has nothing allowed.
- Pinned points don't join clusters together. Interference between two of them is in the school's score,
  but in no cluster's.
- A cluster's unused share of the changes isn't passed on, so a plan may use fewer than it could.
- A repeated measurement, a point that hears itself and a channel that doesn't exist are refused.
  Channel 14 and 320 MHz channels count as not existing.
- A `score` call with no `width` keeps the point's own.
- A `plan` call that's refused before `opened` leaves an earlier school of that name open.
- A connection's schools take turns, and each starts its smallest clusters first.
- Closing or replacing a school doesn't interrupt the clusters that are being searched, so the next
  plan may wait a few seconds for them.
- A client that closes its sending side still gets its plans. A shutdown doesn't wait for a plan to finish.
- A client that stops for a minute partway through a line, or in reading its replies, is dropped.
