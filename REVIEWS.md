# Reviews

## 2027-01-06, at 7d654ba
One small bug. I saw no wrong answer, repeated write, missed difference or panic.

### Bug: a replacement is refused just after the old primary has hung up
- **Input.** Start with `--resend --timeout 1s`. Primary P logs in. Twenty clients each send
  `read e a`, and P reads them all. In one write P sends `answer N xxxxxxxxxx` for N from 1 to 19, and
  closes its socket. As soon as that close returns, Q connects and sends the primary's `login`.
- **Right answer.** Q gets `ok primary` and request 20. P has gone, and README.md says that the next
  primary to log in is sent the waiting requests. Nothing tells a service to retry on `error taken`.
- **What it did.** In 9 runs of 10, Q got `error taken`. The twentieth client got `error timeout`, and
  the report showed no primary. The other 19 got their answers.
- **Extent.** The window is short, and a later login works. Waiting 1 ms avoids it here. With 200
  clients and answers of 1 KB, Q was refused in 10 runs of 10 after 1 ms, and in none after 10 ms. With
  20 clients sending 1 MiB requests, 9 of 300 logins were refused after 10 ms, and none of 60 after
  100 ms. A candidate that sent 50,000 unasked answers and hung up kept its replacement out for 8 s on
  an idle relay, and for 2 s with traffic.

### For the owner to decide
Each of these is as README.md or NOTES.md says, but could hurt a user. I saw each one.
1. **`--resend` doesn't carry over a write that was sent,** though the ticket makes no exception. Its
   client gets `error lost`. This is the open question in NOTES.md.
2. **A write far from being sent can be lost too.** One was queued behind 30 reads of 1 MiB. The primary
   read ten and hung up. All the reads were carried over, but the write got `error lost`.
3. **One request that crashes the primary takes the others with it.** Twenty were carried over, and the
   second primary hung up after reading one. All twenty got `error lost`.
4. **A frozen primary can keep its role after a timeout.** It was sent two requests, answered the first
   and froze. After the second timed out, a replacement still got `error taken`.
5. **`unordered` hides every difference in a list whose items have a timestamp.** With `unordered $` and
   `ignore $[*].t`, the answers `[{"p":5,"t":1}]` / `[{"p":5,"t":2}]` / `[{"p":6,"t":3}]` give no
   difference. Under `unordered $`, nor does a candidate's `[]`. Both count as `excused`.
6. **A candidate may drop a noisy field.** `{"t":1}` / `{"t":2}` / `{}` passes as checked, with only a
   noise row. So does `[]` / `[1]` / `[7,8,9]`.
7. **A field whose name was cut can't have a rule of its own.** For a member of 210 letters, the report's
   `field` gets `error bad_rule`. A name that's cut before an emoji can fit, and its rule then covers
   every field that begins the same way.

### What I tried
All of it ran against the built program, on real sockets.
- **Comparisons.** 30,000 random requests under 1,000 sets of rules matched an independent model in
  patterns, noise, counts and `used`. Also huge exponents, odd names, 100 and 101 levels, nine shapes of
  1 MiB answer, and a full report of 41 MB.
- **Restarts.** 40 clients pipelined 237,000 requests while the primary changed 800 times. Each got one
  reply, in order, and each primary got the oldest first. No write was repeated or copied, no read was
  sent three times, and `compared` equaled the reads that got `ok`.
- **Ways to leave.** A primary that resets, half closes, sends nonsense, dies or stalls in mid-line, or
  leaves its socket full. A `reset`, a SIGTERM, a client's hang-up and a wait of 75 s during a
  carry-over. 440 carried requests and answers of 1 MiB under a 2 GB limit, and 25 under 200 MB.
- **Strangers.** Wrong tokens, commands on the wrong port, lines at the limit or cut short, and a
  control port that was filled for two minutes, or in the middle of an answer.

### What's called proved
In a scratch copy, all 259 claims were still proved with these two slips. README.md now names both gaps.
- Under `--resend`, every new request is marked as already carried over, so that none ever is.
- A write is counted as `not_copied`.
