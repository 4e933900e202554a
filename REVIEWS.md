# Reviews

## 2027-01-09, at e3e77b8
One bug, which only shows when memory is short. I saw no wrong score, plan or count.

### What I tried, on the built server
- 14,000 random schools of up to 30 points, with 86,000 plans and replans and 470,000 `apply` and `try`
  calls, mixed with `limit` and `status`. Every reply agreed with a model written from README.md and
  NOTES.md.
- Odd lines: repeated, null and misspelled fields, numbers at their limits, odd names, deep nesting, a
  call sent a byte at a time, and 150,000 calls sent before any reply was read.
- The largest schools in eight shapes (the slowest took 5.3 s), 64 of them on one connection, a line of
  nearly 16 MiB, 500 replans in a burst, and quick calls beside up to 64 busy clients.
- A lower `limit` during a search, stalled and silent clients, and memory limits from 24 MB to 1 GB.

### Bug: a `plan` call near the memory limit resets the connection, which loses its changes
**Input.** Start the server with `STET_MEMORY=32M`. One client sends one call at a time, and reads all
of its replies. Each school has 2,000 points, in a line of 83 KB.

```python
import json, socket
client = socket.create_connection(("127.0.0.1", 7400))
replies = map(json.loads, client.makefile())

def ask(**call):
    client.sendall(json.dumps(call, separators=(",", ":")).encode() + b"\n")
    return next(each for each in replies if each["reply"] not in ("opened", "cluster"))

points = [{"name": f"p{at}", "band": "2.4", "channel": 1} for at in range(2000)]
for n in range(64):
    print(n, ask(call="plan", id=1, school=f"s{n}", max_changes=1, points=points, measurements=[],
                 allowed=[{"band": "2.4", "channels": [1, 6, 11]}]))
    if n == 0:
        print(ask(call="apply", id=2, school="s0", changes=[{"point": "p0", "channel": 6}]))
```

**The right answer.** The call that doesn't fit gets `full` under its `id`, and the other schools stay
open with their changes. README.md gives `full` for a shortage of memory, and only allows a reset "while
a long line is being read". The server's log shows that this line had been read and parsed.

**What it did.** `s0` to `s59` got `done`. The call for `s60` got no reply, and the connection was reset.
That lost all 60 schools, and the change to `s0`. It happened on every run.

A line under 64 KiB does it too: with `STET_MEMORY=24M` and 1,500 points, the reset comes at `s58`. When
several connections fill memory in turn, I saw it with lines of 33 KB at 64 MB, with 2,000 points at
256 MB, and with schools that have measurements at 32 MB. One run at 1 GB got `full`, as it should.

### For the owner to decide
README.md or NOTES.md allows each of these, but they could hurt a user.

1. **One large call on a nearly full server loses my changes.** README.md's example of a reset is many
   large calls together, but one is enough. After other clients had filled 256 MB, I sent one school of
   2,000 points and 100,000 measurements. My connection was reset, with the changes that I'd applied to
   another school. Should it get `full`?
2. **One bad line loses my changes.** A `plan` with `"dbm":NaN` (as Python writes a missing number), a
   name in Latin-1, or a call with `"id":"2"` gets `invalid` with no `id`, and ends the connection. So
   does a stray space with no newline, after a minute, as `idle`. These rules date from before a
   connection held any changes. Should it outlive such a line once it has made a valid call?
3. **A lower `limit` during a search isn't what the ticket asked for** (NOTES.md's second open question).
   With two changes sent and none applied, `limit` 1 was refused as `over_limit`. `limit` 10 was accepted,
   and the plan then ended with `canceled`. After that, `limit` 1 was accepted. So the answer depends on
   how far the search has got. During a replan, `limit` 1 was also refused when no point was changed any
   more, and the clusters sent so far needed just one change.
4. **A replan can leave a large gain unused, and nothing says to replan again.** Send "elm" with `lab` on
   channel 6 and `max_changes` 1, and apply `lab` 1/20 with `even_if_worse`. A `replan` moves `lab` back,
   and ends at 160000. The change that this frees would take the score to 0.

Two other named gaps did little harm. In 5 of the 86,000 plans, a change was left unused that would have
lowered the score, at worst from 2905470 to 2658164. And a `try` of over 64 KiB, which is parsed on the
threads that search, took up to half a second beside 16 busy clients, though it usually took 10 ms.
