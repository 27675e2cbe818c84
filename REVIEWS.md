# Reviews

## 2027-01-06, at 7d654ba
One small bug. I saw no wrong answer, repeated write, missed difference or panic.

### Bug: a replacement is refused just after the old primary has hung up
- **Input.** Start with `--resend --timeout 1s`. Primary P logs in. Twenty clients each send
  `read e a`, and P reads them all. In one write P sends `answer N xxxxxxxxxx` for N from 1 to 19, and
  closes its socket. As soon as that close returns, Q connects and sends the primary's `login`.
- **Right answer.** Q gets `ok primary` and request 20. P has gone, and README.md says that the next
  primary to log in is sent the waiting requests. Nothing tells a service to retry on `error taken`.
- **What it did.** In 9 runs of 10, Q got `error taken`. The twentieth client got `error timeout`, and
  the report showed no primary. The other 19 got their answers.
- **Extent.** The window is short, and a later login works. Waiting 1 ms avoids it here. With 200
  clients and answers of 1 KB, Q was refused in 10 runs of 10 after 1 ms, and in none after 10 ms. With
  20 clients sending 1 MiB requests, 9 of 300 logins were refused after 10 ms, and none of 60 after
  100 ms. A candidate that sent 50,000 unasked answers and hung up kept its replacement out for 8 s on
  an idle relay, and for 2 s with traffic.

### For the owner to decide
Each of these is as README.md or NOTES.md says, but could hurt a user. I saw each one.
1. **`--resend` doesn't carry over a write that was sent,** though the ticket makes no exception. Its
   client gets `error lost`. This is the open question in NOTES.md.
2. **A write far from being sent can be lost too.** One was queued behind 30 reads of 1 MiB. The primary
   read ten and hung up. All the reads were carried over, but the write got `error lost`.
3. **One request that crashes the primary takes the others with it.** Twenty were carried over, and the
   second primary hung up after reading one. All twenty got `error lost`.
4. **A frozen primary can keep its role after a timeout.** It was sent two requests, answered the first
   and froze. After the second timed out, a replacement still got `error taken`.
5. **`unordered` hides every difference in a list whose items have a timestamp.** With `unordered $` and
   `ignore $[*].t`, the answers `[{"p":5,"t":1}]` / `[{"p":5,"t":2}]` / `[{"p":6,"t":3}]` give no
   difference. Under `unordered $`, nor does a candidate's `[]`. Both count as `excused`.
6. **A candidate may drop a noisy field.** `{"t":1}` / `{"t":2}` / `{}` passes as checked, with only a
   noise row. So does `[]` / `[1]` / `[7,8,9]`.
7. **A field whose name was cut can't have a rule of its own.** For a member of 210 letters, the report's
   `field` gets `error bad_rule`. A name that's cut before an emoji can fit, and its rule then covers
   every field that begins the same way.

### What I tried
All of it ran against the built program, on real sockets.
- **Comparisons.** 30,000 random requests under 1,000 sets of rules matched an independent model in
  patterns, noise, counts and `used`. Also huge exponents, odd names, 100 and 101 levels, nine shapes of
  1 MiB answer, and a full report of 41 MB.
- **Restarts.** 40 clients pipelined 237,000 requests while the primary changed 800 times. Each got one
  reply, in order, and each primary got the oldest first. No write was repeated or copied, no read was
  sent three times, and `compared` equaled the reads that got `ok`.
- **Ways to leave.** A primary that resets, half closes, sends nonsense, dies or stalls in mid-line, or
  leaves its socket full. A `reset`, a SIGTERM, a client's hang-up and a wait of 75 s during a
  carry-over. 440 carried requests and answers of 1 MiB under a 2 GB limit, and 25 under 200 MB.
- **Strangers.** Wrong tokens, commands on the wrong port, lines at the limit or cut short, and a
  control port that was filled for two minutes, or in the middle of an answer.

### What's called proved
In a scratch copy, all 259 claims were still proved with these two slips. README.md now names both gaps.
- Under `--resend`, every new request is marked as already carried over, so that none ever is.
- A write is counted as `not_copied`.

## 2027-01-07, at 78420d8
Two bugs, both in what the report says. The second is small. I saw no panic, and no wrong answer to a
client whose primary kept to the protocol. I didn't retry the first review's cases, or check again
what's called proved.

### Bug: after a short burst, a healthy candidate is blamed for minutes, even after a `reset`
- **Input.** Start with `--timeout 2s`. All three services answer `1`. The old copies do so at once, and
  the candidate reads one request at a time and takes 10 ms over each. A client sends 20,000 reads with
  bodies of 1,000 bytes, which takes about 2 s. Wait until `pending` is 0, and send `reset`. Then send
  one small read a second, which is a hundredth of what the candidate can do.
- **Right answer.** Within a few seconds the candidate gets the new reads, and they pass. The burst's
  requests have all ended, so no answer to them can count. At the `reset`, the sockets held under 400 KB
  of them, which is 4 s of work. README.md calls a request `unanswered` if the candidate was silent, late
  or gone, and not if the relay kept it back.
- **What it did.** It went on sending the candidate the burst's ended requests, 7,700 to over 12,000 of them,
  for 79 s, 93 s and about 125 s in three runs. New reads timed out before they were sent. In the last,
  the report said `"compared":127,"differed":124` and `"unanswered":124`. Nothing in the report or the
  log tells that from a candidate that hangs.
- **Extent.** With the default timeout and 30,000 reads, 75 of the 106 later ones were `unanswered`. If
  the secondary is the slow one, they're `abandoned` instead (53 of 55). A candidate that hung up and
  logged in again passed its first read. Clients got their answers throughout.

### Bug: a request's noisy fields after the first 1,000 are neither listed nor counted
- **Input.** The answers to one read are `{"seen":{"u0":V,…,"u999":V},"total":V}`, where V is 1 for the
  primary, 2 for the secondary and 3 for the candidate.
- **Right answer.** 1,001 `noise` lines, with one for `$.total`. NOTES.md says that the report lists
  10,000 noisy fields, and README.md sends a user to those lines to learn what wasn't judged. Neither
  gives a limit on one request's noise.
- **What it did.** It listed 1,000 and left out `$.total`, with no sign that any was left out. With 999
  members in `seen`, it's listed. A row that's already there is undercounted too. After one such read
  with `seen` empty and nine as above, `$.total` has `"count":1`, and should have 10.

### For the owner to decide
I saw each of these. No document rules them out, but they could hurt a user.
1. **A write can be sent after its client got `error timeout`.** One was behind 10 MB of reads for a
   primary that had paused, and was sent 5 s after that reply. README.md says only that it "may have
   taken effect", and not that it still may.
2. **A client that sends a large batch before it reads any reply gets stuck.** With requests and answers
   of 1 KB, 2,000 worked and 4,000 stalled after about 390. With 50,000, the connection ended after 60 s.
   The primary had done 390 writes, and the client got 389 replies and no error line.
3. **Ids begin at 1 again when the relay restarts.** A primary that dialed in again and sent its answer to
   Ann's old request 1 had it given to Bob. README.md does say to answer on the same connection, but not
   that this is the price.
4. **A client that hangs up while it waits keeps its slot.** With 200 MB and a silent primary, 25 that had
   each given up after 0.1 s left the next 35 with `error full`.
5. **Plain text that looks like a number is compared by value.** The versions `1.10` and `1.1` pass as the
   same, and so do the short hashes `0e12345` and `0e99999`.
6. **Recording differences delays clients.** A candidate that added 1,000 members to each of 550 answers
   a second took another client's 99th percentile to 16 ms. It was 0.5 ms with answers that agreed.
   README.md mentions only 3 ms, for reading long lines.

### What I tried
All of it ran against the built program, on real sockets.
- **Time.** Shadows that are slow but keep working, for up to 200 s. Services that are idle for 190 s, a
  relay that's paused past the timeout, and SIGTERM and SIGINT with a silent primary. SIGTERM with a
  client that keeps sending.
- **Pipelining.** Writes followed by a line that's bad, empty, too long or cut short. Each earlier reply
  arrived first.
- **Memory.** 1.2 million requests among 40 resets, 20,000 rules set and removed and 12,000 connections,
  with exact counts and no growth. 55 operators that asked for a full report and never read it, under
  200 MB and 2 GB. Nine costly shapes of 1 MiB answer, with and without rules, each compared within 3 s.
  Clients filling every slot under 256 and 1,024 file descriptors, and the services still got in.
- **Odd text.** Timeouts from 1 ms to 100,000 days, empty and repeated roles in TOKENS, answers that
  look like HTTP, TLS or the protocol itself, escaped surrogates, names repeated through an escape, and
  rules whose NAME is their FIELD.
