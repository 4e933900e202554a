# Reviews

## 2027-01-09, at e3e77b8
One bug, which only shows when memory is short. I saw no wrong score, plan or count.

### What I tried, on the built server
- 14,000 random schools of up to 30 points, with 86,000 plans and replans and 470,000 `apply` and `try`
  calls, mixed with `limit` and `status`. Every reply agreed with a model written from README.md and
  NOTES.md.
- Odd lines: repeated, null and misspelled fields, numbers at their limits, odd names, deep nesting, a
  call sent a byte at a time, and 150,000 calls sent before any reply was read.
- The largest schools in eight shapes (the slowest took 5.3 s), 64 of them on one connection, a line of
  nearly 16 MiB, 500 replans in a burst, and quick calls beside up to 64 busy clients.
- A lower `limit` during a search, stalled and silent clients, and memory limits from 24 MB to 1 GB.

### Bug: a `plan` call near the memory limit resets the connection, which loses its changes
**Input.** Start the server with `STET_MEMORY=32M`. One client sends one call at a time, and reads all
of its replies. Each school has 2,000 points, in a line of 83 KB.

```python
import json, socket
client = socket.create_connection(("127.0.0.1", 7400))
replies = map(json.loads, client.makefile())

def ask(**call):
    client.sendall(json.dumps(call, separators=(",", ":")).encode() + b"\n")
    return next(each for each in replies if each["reply"] not in ("opened", "cluster"))

points = [{"name": f"p{at}", "band": "2.4", "channel": 1} for at in range(2000)]
for n in range(64):
    print(n, ask(call="plan", id=1, school=f"s{n}", max_changes=1, points=points, measurements=[],
                 allowed=[{"band": "2.4", "channels": [1, 6, 11]}]))
    if n == 0:
        print(ask(call="apply", id=2, school="s0", changes=[{"point": "p0", "channel": 6}]))
```

**The right answer.** The call that doesn't fit gets `full` under its `id`, and the other schools stay
open with their changes. README.md gives `full` for a shortage of memory, and only allows a reset "while
a long line is being read". The server's log shows that this line had been read and parsed.

**What it did.** `s0` to `s59` got `done`. The call for `s60` got no reply, and the connection was reset.
That lost all 60 schools, and the change to `s0`. It happened on every run.

A line under 64 KiB does it too: with `STET_MEMORY=24M` and 1,500 points, the reset comes at `s58`. When
several connections fill memory in turn, I saw it with lines of 33 KB at 64 MB, with 2,000 points at
256 MB, and with schools that have measurements at 32 MB. One run at 1 GB got `full`, as it should.

### For the owner to decide
README.md or NOTES.md allows each of these, but they could hurt a user.

1. **One large call on a nearly full server loses my changes.** README.md's example of a reset is many
   large calls together, but one is enough. After other clients had filled 256 MB, I sent one school of
   2,000 points and 100,000 measurements. My connection was reset, with the changes that I'd applied to
   another school. Should it get `full`?
2. **One bad line loses my changes.** A `plan` with `"dbm":NaN` (as Python writes a missing number), a
   name in Latin-1, or a call with `"id":"2"` gets `invalid` with no `id`, and ends the connection. So
   does a stray space with no newline, after a minute, as `idle`. These rules date from before a
   connection held any changes. Should it outlive such a line once it has made a valid call?
3. **A lower `limit` during a search isn't what the ticket asked for** (NOTES.md's second open question).
   With two changes sent and none applied, `limit` 1 was refused as `over_limit`. `limit` 10 was accepted,
   and the plan then ended with `canceled`. After that, `limit` 1 was accepted. So the answer depends on
   how far the search has got. During a replan, `limit` 1 was also refused when no point was changed any
   more, and the clusters sent so far needed just one change.
4. **A replan can leave a large gain unused, and nothing says to replan again.** Send "elm" with `lab` on
   channel 6 and `max_changes` 1, and apply `lab` 1/20 with `even_if_worse`. A `replan` moves `lab` back,
   and ends at 160000. The change that this frees would take the score to 0.

Two other named gaps did little harm. In 5 of the 86,000 plans, a change was left unused that would have
lowered the score, at worst from 2905470 to 2658164. And a `try` of over 64 KiB, which is parsed on the
threads that search, took up to half a second beside 16 busy clients, though it usually took 10 ms.

## 2027-01-09, at d1553bd
A second review of the same code, in the places that the first left out. One small bug. I saw no wrong
score or count, and no broken rule. The code hasn't changed, so the bug and the questions above stand.

### What I tried, on the built server
- Calls during real searches: six clients sent 110,000 calls without waiting for `done`, with 26,000
  `apply` and 7,000 `limit` calls for a school whose plan was running. Every reply and cancel agreed with
  a model. In 38,000 clusters, each change was of use and as wide as it could be.
- 1,080 schools of up to 451 points, each planned in ways that should agree: `limit` and `replan` against
  `plan`, `keep` against pinning, a band left out against pinning, and measurements in another order.
- Schools with a known best plan, and 24 buildings at every limit from 0 to their number of points.
- 50 schools of 2,000 points in chains, stars and small clusters, some with very uneven loads. The
  slowest took 6.6 s.
- 2,000 clients at once, 2,000 plans and replans of a largest school on one connection (memory didn't
  grow), 64 largest schools replanned together, and 16 MB lines of tiny items.
- The time limits, in real time. A call cut short at each byte, a client that vanishes during a search,
  signals while busy, a restart on the same port, and which channels exist in each band.

### Bug: a mistake in a call that starts with a byte-order mark ends the connection
**Input.** Some Windows tools put that mark at the start of a file, so it comes with a call that's sent
from one. After README.md's "Try it", apply a change and make a mistake:

```bash
ask() { printf "$1\n" >&3; head -n 1 <&3; }
ask '{"call":"apply","id":3,"school":"elm","changes":[{"point":"lab","channel":6}]}'
ask '\xef\xbb\xbf{"call":"limit","id":4,"school":"elm","max_changes":5}'
ask '{"call":"limit","id":5,"school":"elm","max_changes":-1}'
ask '\xef\xbb\xbf{"call":"limit","id":6,"school":"elm","max_changes":-1}'
ask '{"call":"status","id":7,"school":"elm"}'
```

**The right answer.** Call 6 is `invalid` under its `id`, as call 5 is, and `status` still lists `lab`.
The server takes a line with the mark for a call, since it answers call 4. A refused call cancels
nothing (NOTES.md's rule 10), and only a line that isn't a call ends the connection.

**What it did.** Call 6 got `{"reply":"error","code":"invalid","message":"\"max_changes\": must be at
least 0"}`, with no `id`, and the connection ended, which lost the school and its change. A `plan` call
with the mark and an unknown field gets no `id` either.

### For the owner to decide
An owner could have wanted each of these, but they could hurt a user.

1. **A higher limit can give a worse plan, with three times the changes.** This school has 120 points.
   With `max_changes` 24, its plan scores 0 with 22 changes. With 120, it scores 17270 with 66 changes.
   README.md says that a plan isn't always the best, but someone who raises a limit won't expect to lose
   by it. The higher limit did worse for 12 of the seeds from 0 to 29. In the 24 buildings, 353 of 1,434
   plans were worse than one with a lower limit, at worst 10140 with a limit of 31 against 4640 with 29.
   Should the search do better here, or README.md warn of it? This uses `ask` from the first review:

   ```python
   import random
   rng = random.Random(6)
   pairs = sorted({(rng.randrange(120), rng.randrange(120)) for _ in range(360)})
   heard = [{"point": f"p{a}", "hears": f"p{b}", "dbm": rng.randint(-90, -50)}
            for a, b in pairs if a % 3 != b % 3]
   points = [{"name": f"p{at}", "band": "2.4", "channel": [1, 6, 11][(at + (at % 5 == 0)) % 3],
              "load": at % 30} for at in range(120)]
   for limit in (24, 120):
       print(ask(call="plan", id=1, school="s", max_changes=limit, points=points, measurements=heard,
                 allowed=[{"band": "2.4", "channels": [1, 6, 11]}]))
   ```
2. **Time spent waiting for plans counts as idle.** Two clients each applied a change, and then sent 50
   schools of 2,000 points to a server on one core. The plans took 33 minutes. Within a second of its last
   `done`, each client had `idle`, so it lost its change and had no time to apply or replan. Should the
   30 minutes start again when a plan ends?
3. **A line has five minutes to arrive, which neither README.md nor NOTES.md says.** I sent a valid `plan`
   of 4.4 MB at 13 KB a second, never pausing for more than a second. After five minutes the connection
   ended as `idle`, "silent for too long", with the change that I'd applied to another school. A line of
   16 MiB needs 56 KB a second. Should that limit stay, and be written down?
