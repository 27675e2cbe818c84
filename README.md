# Shadow Traffic Comparer

A TCP relay that shows where a rewritten service behaves differently from the one it will replace.
Two copies of the old service (the *primary* and the *secondary*) and the new one (the *candidate*)
dial in. A client's request goes to all three, and the client gets the primary's answer. The relay
compares the answers field by field, treats fields on which the old copies disagree as noise, and
groups the other differences by pattern, with a short example of each.

## Try it

    stet build
    export TOKENS=$(for role in primary secondary candidate operator; do
      python3 -c "import secrets; print('$role:' + secrets.token_hex(16))"; done | paste -sd,)
    tmp/main --listen 127.0.0.1:7000 --control 127.0.0.1:7001 &
    sleep 1; python3 demo/demo.py 7000 7001; kill $!

The demo plays a client and the three services, and ends with the report:

    relay {"connected":["primary","secondary","candidate"],"writes":1,"copied":4,"not_copied":0,"abandoned":0,"pending":0}
    comparisons {"compared":4,"differed":4,"partly_listed":0,"unchecked":0,"unanswered":0,"excused":0}
    difference {"endpoint":"cart","field":"$.coupon","kind":"missing","count":4,"request":"1","example":{"at":"$.coupon","old_copies":null}}
    difference {"endpoint":"cart","field":"$.items[*].cents","kind":"wrong_value","count":2,"request":"3","example":{"at":"$.items[2].cents","old_copies":599,"candidate":600}}
    noise {"endpoint":"cart","field":"$.trace","count":4}

`--timeout 5s` changes how long a service has to answer, which is 30 s by default, and `--resend`
lets waiting requests outlast a restart of the primary (see below).

## The protocol
A message is one line, ending in LF, and a service has to ignore a last line that has no LF. A body or
an answer is any bytes but LF, and passes through unchanged. Answers in JSON are compared by field, and
any others as a whole. [Limits](#limits) has the sizes.

**Clients** connect to `--listen`, and get one reply to each request, in order.

| A client sends | It goes to |
|-|-|
| `read ENDPOINT BODY` | all three services |
| `write ENDPOINT BODY` | only the primary, since this marks it as having side effects |

ENDPOINT is one word that says what's being called, and the report is grouped by it.

| The reply | Means |
|-|-|
| `ok ANSWER` | This is the primary's answer. |
| `error unavailable` | No primary is connected, so the request went nowhere. |
| `error lost`, `error timeout`, `error answer_too_long` | The primary left, was too slow, or sent too long a line. A write may have taken effect, or may yet (see below). |
| `error bad_line`, `error too_long`, `error full` | The relay didn't take the line or has no room, and closes the connection. |

**Services** connect to `--control` and send `login TOKEN`. The token decides the role, and the reply
is `ok ROLE`, or else `error denied`, `error try_later` or `error taken`. A service is then sent
`read ID ENDPOINT BODY` or `write ID ENDPOINT BODY`. It sends back `answer ID ANSWER` on the same
connection, in any order.

A role has one service at a time. A newcomer gets it if the holder has hung up, whose last answers
still count, or if the holder has let a request time out and has answered nothing since it was asked.
Otherwise it gets `error taken`, which may take up to 3 s. A shadow that's being read slowly, for
sending more lines than it was sent requests or one that's too long, may keep its role after a hang-up
until it's been read. **So a service that gets `error taken` should try again.**

A service that falls behind isn't sent requests that have ended. For the primary, those are the ones
whose clients have their replies. For a shadow, they've timed out, been compared or been abandoned.
Only what the relay had begun to write may still arrive: what the sockets hold, and about 64 KB and one
line more. **A write within that may yet take effect after its client got `error timeout`.**

**Operators** log in the same way. `report` is answered by `ok N` and N lines like those above, with
the commonest differences first. `reset` clears all but the `relay` line and the rules, and abandons
the requests that are pending. Send it once a new candidate has logged in.

| In the report | Is |
|-|-|
| `not_copied` | reads that came while a shadow was absent, or while there was no room for copies |
| `abandoned` | copied requests that weren't compared, since an old copy didn't answer, room ran out or a `reset` came first |
| `pending` | copied requests that are waiting for an answer, or whose comparison isn't in the report yet |
| `partly_listed` | requests with a difference that the report had no room for |
| `unchecked` | compared requests in which nothing could be judged, since the old copies disagreed on the answer as a whole. Two objects or two lists never do, whatever they hold |
| `unanswered` | compared requests for which the candidate was silent, late or gone, or sent too long a line, whether or not the old copies agreed. An empty answer is an answer |
| `excused` | requests with no difference that would have had one without any rules |
| `used` | requests judged under a rule whose comparison reached its field, since it was set or the report was reset. A misspelled rule shows 0 |
| `kind` | `missing`, `extra`, `wrong_type`, `wrong_value`, or `unanswered` if the candidate gave no answer where the old copies agreed |
| `example` | the first request's values. An answer that isn't JSON is shown as `{"not_json":TEXT}`. There and in `request`, `\xe9` stands for one byte |
| `count` | requests, however many of a list's items had the pattern |

`copied` is `compared` + `abandoned` + `pending`, apart from comparisons that a `reset` has cleared.
So the report is complete once `pending` is 0.

A request can be both `unchecked` and `unanswered`, and an abandoned one is neither. Unchecked requests
are also listed, between the differences and the noise, by endpoint and by whether the candidate
answered. The commonest come first, and `request` is the first of them to be compared:

    unchecked {"endpoint":"clock","answered":false,"count":5,"request":"0"}

## Restarting the primary
When the primary hangs up, is disconnected or is taken over, the clients that were waiting for it get
`error lost`. With `--resend`, their requests keep waiting instead. The next primary to log in is sent
them as they were, oldest first and ahead of any new one, and the clients get its answers.

- **A write that the relay had begun to send isn't carried over,** since it may have taken effect. Its
  client gets `error lost` at once. That's from when the relay begins to write the batch of about 64 KB
  that it's in, however little of that arrives. A write that was still queued is carried over.
- A request is carried over only once, since it may be what crashes the service. If its second primary
  also leaves without answering, its client gets `error lost` at once.
- The timeout still runs from when the relay took the request. After `error timeout`, no later primary
  is sent it.
- A request that comes while no primary is connected still gets `error unavailable` at once.
- The shadows aren't sent a request again, or late, and their answers are kept. A carried request is
  counted once, and is compared only by the answer that its client got.

## Rules
An operator says how a field is compared with `rule ENDPOINT HOW FIELD`, which replaces any rule that
the field has, and removes that with `unrule ENDPOINT FIELD`. FIELD is the rest of the line, spelled
just as the report's `field` is. The reply is `ok`, `error bad_rule`, `error no_rule` or
`error too_many_rules`, and the connection stays open.

| HOW | Means |
|-|-|
| `ignore` | The field and all inside it give no difference or noise, even if missing or extra. It can't be `$`. |
| `within AMOUNT` | Numbers agree if they're at most this far apart, exactly, and the candidate has to agree with one old copy. AMOUNT is like `5` or `0.10`. |
| `unordered` | A list's items are matched by their whole value, whatever other rules say. Repeats are matched in order. |
| `key NAME` | They're matched by the value of their member NAME, and those without it among themselves, in order. |
| `map` | An object's members are all spelled `.*`, as in `$.users.*.cents`, in rows and in other rules. |

With the last three, what neither old copy has is `extra` only if all their items or names match each
other's, and is otherwise skipped. In `at`, a member keeps its name, and an item has its position in
the primary's list, or else in the candidate's. A rule has no effect on values of other types.

A request is judged by the rules in force when the relay took it, and existing rows stay. Rules outlast
a `reset`.

Here a host name, a timing and shuffled tags drown a wrong price (the examples are left out):

    comparisons {"compared":100,"differed":90,"partly_listed":0,"unchecked":0,"unanswered":0,"excused":0}
    difference {"endpoint":"cart","field":"$.tags[*]","kind":"wrong_value","count":48,…}
    difference {"endpoint":"cart","field":"$.host","kind":"wrong_value","count":40,…}
    difference {"endpoint":"cart","field":"$.ms","kind":"wrong_value","count":40,…}
    difference {"endpoint":"cart","field":"$.prices.A17","kind":"wrong_value","count":1,…}
    difference {"endpoint":"cart","field":"$.prices.B52","kind":"wrong_value","count":1,…}

The operator sends:

    rule cart unordered $.tags
    rule cart ignore $.host
    rule cart within 5 $.ms
    rule cart map $.prices
    reset

The same requests then leave just the bug:

    comparisons {"compared":100,"differed":2,"partly_listed":0,"unchecked":0,"unanswered":0,"excused":88}
    difference {"endpoint":"cart","field":"$.prices.*","kind":"wrong_value","count":2,…}
    rule {"endpoint":"cart","field":"$.host","how":"ignore","used":100}
    rule {"endpoint":"cart","field":"$.ms","how":"within 5","used":100}
    rule {"endpoint":"cart","field":"$.prices","how":"map","used":100}
    rule {"endpoint":"cart","field":"$.tags","how":"unordered","used":100}

## Before you trust a report with no differences
`"differed":0` speaks only for what was judged, so read these counts too.
- `pending` should be 0, and `compared` should be as large as you expect.
- `unanswered` should be 0. If a request is unchecked, a candidate that hangs on it has no difference.
- `unchecked` requests would have passed with any answer. Their lines say which endpoints to check in
  another way.
- `excused` requests passed only because of your rules.
- `not_copied` and `abandoned` requests were never compared.

The fields in the `noise` lines weren't judged either, even in requests that count as checked. Every
noisy field has a line until those are full.

## Limits

### Sizes
| What | Limit |
|-|-|
| A line | It has at most 1 MiB. A service has to accept 20 bytes more, for the id that the relay adds. |
| An ENDPOINT | It has 1 to 128 printable ASCII characters, and no space. A key's NAME has the same form. |
| A field's name | It has at most 200 bytes. The report cuts a longer one, which then ends in `…`, in `field` and in `at`. |
| Rules | There can be 1,000 in all. An AMOUNT has at most 40 characters. |
| Differences | The report lists 10,000, and at most 1,000 for one endpoint. Requests with others are `partly_listed`. |
| Other rows | It lists 10,000 groups of unchecked requests, and 10,000 noisy fields. Further unchecked requests are still counted, and further noise is still not judged. |
| Copies | Requests that wait to be compared may hold 64 MiB. |
| Clients | There's room for 25 with a memory limit of 200 MB, 32 with 256 MB, 192 with 1 GB and 448 with 2 GB. |

The memory limit is set as in `STET_MEMORY=2G`, and is otherwise the container's or the machine's. Under
2 GB, the room for copies and for the report's rows shrinks (src/budget.stet), and a very large
comparison may be abandoned, along with the small ones in its batch.

### Differences that can be missed
- **A candidate may drop a field that's noise.** `{"t":1}`, `{"t":2}` and `{}` give only a noise row.
- **`unordered` matches whole values.** So a timestamp in each item hides a wrong price or an empty
  list, even with an `ignore` rule for the timestamp. Use `key` there.
- **Nearly valid JSON is compared as a whole,** byte for byte. That's JSON with a repeated name, half a
  surrogate pair, a byte that isn't UTF-8, a `NaN`, a byte-order mark or over 100 levels. If such an
  answer has a timestamp, every real difference in it is hidden, and the request is `unchecked`.
- **Plain text that's a JSON number is compared by value,** so the versions `1.10` and `1.1` agree.

### Differences that aren't the candidate's fault
- **Generated names look extra.** A member that neither old copy has is `extra`. So with answers such
  as `{"a1":…}`, `{"b2":…}` and `{"c3":…}`, a faultless candidate gets a new row for each request, and
  those can use up the endpoint's 1,000. Give that object a `map` rule.
- **The three services are taken to share their data,** since writes reach only the primary. A slower
  candidate can see a write that came after the old copies had answered, and is blamed for it.
- **A cut name can't have a rule,** so a FIELD that ends in `…` gets `error bad_rule`. A rule on a field
  further out, such as `ignore` or `map`, still applies.

### Connections and restarts
- There's no TLS and clients don't log in, so run the relay on a network that you trust.
- A client's requests are relayed one at a time, so it needs several connections to overlap them.
- A client that sends about 4 MB before it reads any reply stalls.
- A client that hangs up keeps its slot while its request waits.
- A client or an operator that is idle for 60 s is disconnected.
- Shadows share the relay's core. While one answers with lines of 1 MB, a client's request can take
  about 3 ms longer. Recording a request that has 10,000 noisy fields or more can delay clients by 10
  to 25 ms, and so can recording hundreds of requests a second that each have 1,000 differences.
- Under `--resend`, a request that crashes two primaries loses the unanswered ones that were carried
  over with it.
- The report and the rules are kept only in memory, so they're lost when the relay restarts.
- Ids begin at 1 when the relay restarts. So if a service sends an old answer on a new connection, it
  can reach another client.

## What's proved
Each proof is about one step, for the calls that return, and starts from lines that have been read.
That the steps add up to a working relay, in which every line that arrives is read and each task gets
its turn, is only tested.

**Clients get the primary's answer** (src/client.stet, service.stet, relay.stet, calls.stet, protocol.stet)
- Every well-formed request is parsed as it was written, and the shared state accepts it whenever the
  primary is connected. The line that's made for a service has the client's mark, endpoint and body.
- An answer is passed on under the id in its line, and the role of its connection. The primary's
  becomes that request's reply at once, and changes no other's. What the client is sent holds the
  reply that was kept under its request's id, byte for byte.
- When the primary leaves, answers that had been read are kept. With `--resend`, a waiting read or a
  write that's still queued is kept for the next primary, unchanged and under its own id, unless it's
  marked as already carried over. Each other waiting request's reply becomes `error lost`. Carrying a
  request over sets that mark. That nothing else sets it is only tested.
- In the shared state, a shadow that joins, answers, stays silent or leaves changes nothing that a
  client can see. That says nothing of time or memory, which are only tested.

**Writes** (the same files, and trials.stet)
- Only a line that begins with `read` is taken as free of side effects, and only such requests are
  queued for a shadow or put in a line for one.
- A client's line is submitted at most once, and is taken from the queue at most once, even if the
  primary leaves and another dials in. The one exception is a read that `--resend` carries over.
  Writing what was taken to the socket once is only tested.

**Requests that have ended** (src/relay.stet, service.stet)
- A queued request is handed to the primary's writer just when its client is still waiting, and to a
  shadow's just when it still waits for answers and hasn't timed out. Taking one leaves the others
  queued.
- A line is made only for a request that was taken since the last write to that socket. That the lines
  are then written at once, and about 64 KB at a time, is only tested.

**Comparisons** (src/trials.stet, comparer.stet, compare.stet, report.stet)
- A read is copied whenever all three services are connected and it fits the budget. A service's
  first answer is kept under its own request and role, unless there's no room and the request is
  abandoned. It's compared in that role, and what's found is recorded with that request.
- Carrying a request over copies nothing, and keeps the shadows' answers. The primary's answer that's
  kept for its comparison is the one in its client's reply. If the client gets an error instead, no
  later answer is kept.
- A request becomes ready to compare just when all three have answered, or when it's expired with
  both old copies' answers. The sizes counted for those that wait stay within the budget.
- Of three parsed answers, a field is listed against the candidate only if both old copies agreed on
  it and the candidate didn't. A candidate that answers just as either old copy did is never blamed.
- Every such field's pattern is listed, unless 1,000 are listed for the request and it's marked as
  partly listed. That leaves out what's inside a field that is itself noise or a difference,
  items beyond two old lists of different lengths, and what a rule ignores or skips.
- Those two hold under any rules. A comparison is marked as excused just when it has no difference and
  would have had one without rules, and recording it then adds one to `excused`.
- A request is compared by the rules that its endpoint had when it was submitted.
- No rule is ever found for a name that ends in `…`. That every cut name does is only tested.
- A difference has the right kind, and its example is made from that field's values. A null, a
  boolean, or a number or string of up to 80 bytes is shown whole.
- Recording a request adds one to each of its patterns' rows and to no other, or else counts it as
  `partly_listed`. A row keeps its first example.
- A comparison finds each field on which the old copies disagree until it has as many as it's given
  room for, and after that each one that it's asked for by name. That leaves out what's inside a field
  that is itself noise or a difference, and what a rule ignores or skips.
- Recording a request adds one to the row of each noisy field that was found and to no other, unless the
  field is new and the noise rows are full. That a comparison is given room to fill those rows, and is
  asked for every field that has one, is only tested.
- A comparison is marked as unanswered just when no answer from the candidate was kept, and as unchecked
  just when the old copies' parsed answers disagree as a whole. If it's checked and has no difference,
  the candidate did answer, and agreed with an old copy. For objects or lists, that means only that it
  gave an object or a list too, since what's inside may all be noise.
- Recording a request adds one to `unanswered` or `unchecked` just when it's so marked, however full
  the report is. An unchecked one adds one to its own group's row and to no other, unless the group is
  new and those rows are full. A row keeps its first request.
- The counts add up: every accepted request is counted as a write, copied or not copied, and every
  copied one as compared, abandoned or pending. The split between `writes` and `not_copied` is only
  tested, and so is that the report's `compared` keeps in step with these.

**Tokens** (src/login.stet, service.stet, main.stet)
- A connection is served as a service or as the operator only after the library's check of its token
  has named that role, and a role has one service at a time. No other code can hand in an answer
  or change a rule, or read the report, apart from the comparer that fills it. The check itself is the
  library's, and isn't proved here.
- A newcomer can oust only the service in its own role, and only one that's marked as overdue. An
  answer clears the mark. When the mark is set is only tested.

## What's only tested
- Reading JSON into fields, how a field's name is spelled, and how a long value or one that isn't JSON
  is shown. The comparison's claims use that code as it is (src/fields.tests, excerpt.tests).
- Whether two numbers are within an amount, and which items of two different lists match. The
  comparison's claims use that code as it is too (src/tolerance.tests, compare.tests).
- Reading `rule` and `unrule`, that changing one rule keeps its endpoint's others, the `used` counts,
  and which item gives an example (src/protocol.tests, main.tests).
- That only noise is listed as noise: under rules by examples and for unordered lists by a model, and
  with no rules against a model on answers of any shape (src/compare.tests).
- That every request of a batch is recorded once, that the noise counts are exact when a request has
  more noise than there are rows, and the report's order and lines (src/comparer.tests, report.tests).
- The relay as a whole, against a model in which services come, stall and go, and the report is
  reset. Also that a connection doesn't wait for another, that a service's last answers count, that a
  shadow's line that's late or too long doesn't, which first lines are refused, the replies to a wrong
  token, and timeouts and shutdown (src/main.tests).
- Under `--resend`: that model again, the order in which the next primary is sent requests, their
  timeouts, and that a client gets one reply to each, in order, while the primary keeps changing
  (src/main.tests, test/load.py).
- How much a slow service is still sent of requests that have ended, and that a newcomer gets a role
  whose holder has hung up (src/main.tests, test/services.py).
- Many clients, the largest lines, little memory, shadows that stop reading or flood the relay, and
  that the counts add up in every report that's read (test/load.py).

## What's checked at run time
An endpoint's form and the timeout are checked as they're read. Indexes, counters and the depth of
recursion keep a guard where they aren't proved safe. If one fails in a comparison, or that runs out of
memory, its batch is counted as `abandoned`.

## The source
client.stet, login.stet, service.stet and operator.stet handle the connections. They share
relay.stet, which keeps the clients' requests (calls.stet) apart from the copies (trials.stet). In the
background, comparer.stet takes finished trials through fields.stet and compare.stet to report.stet.
