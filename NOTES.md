# Notes

## Open questions
- **What is a wide channel worth?** The spec only asks for less interference, and a narrower channel
  never interferes more. So the score gives nothing for width, and a plan narrows a point whenever
  that helps. A point's `min_width` keeps a busy room wide.
- **Must a point leave a channel that isn't allowed?** That could take more changes than the limit,
  or make the score worse, and the spec forbids both. So such a point may stay, and the plan names it.
- **Is a dual-band access point one change or two?** Each radio is a point of its own here, so it's
  two. That never lets more access points change than the limit says.
- **Who may call?** The spec has no accounts, so anyone who can reach the port may. A connection only
  sees the schools that it sent.

## Rules that must always hold
1. An access point that I pinned never changes.
2. All of a school's clusters together change no more access points than I allowed.
3. A plan never scores worse than what I have now, even if I apply only some of its clusters.
4. Neighbors whose channels overlap, even partly, count as interference.
5. A point is only ever moved to a channel and a width that I allowed.
6. A quick call and a plan use the same measure, so their numbers agree.
7. I get each cluster's plan when it's ready, and my quick calls don't wait for a search.
