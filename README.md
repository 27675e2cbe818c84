# Shadow Traffic Comparer

This is a TCP relay that shows where a rewritten service behaves differently from the one that it will
replace, using live traffic and without changing what clients get.

Two copies of the old service (the *primary* and the *secondary*) and the new one (the *candidate*)
dial in. The last two are the *shadows*. A client's request goes to all three, unless it has side
effects, and the client gets the primary's answer. The relay compares the answers field by field.
Fields on which the old copies disagree, such as timestamps, are *noise*. It groups the other
differences by pattern, and keeps a short example of each.

## Try it
These commands build the relay, make a token for each role, and run a demo against it.

    stet build
    export TOKENS=$(for role in primary secondary candidate operator; do
      python3 -c "import secrets; print('$role:' + secrets.token_hex(16))"; done | paste -sd,)
    tmp/main --listen 127.0.0.1:7000 --control 127.0.0.1:7001 &
    sleep 1; python3 demo/demo.py 7000 7001; kill $!

The demo plays a client and the three services, and ends with the report:

    relay {"connected":["primary","secondary","candidate"],"writes":1,"copied":4,"not_copied":0,"abandoned":0,"pending":0}
    comparisons {"compared":4,"differed":4,"partly_listed":0,"unchecked":0,"unanswered":0,"excused":0}
    difference {"endpoint":"cart","field":"$.coupon","kind":"missing","count":4,"request":"1","example":{"at":"$.coupon","old_copies":null}}
    difference {"endpoint":"cart","field":"$.items[*].cents","kind":"wrong_value","count":2,"request":"3","example":{"at":"$.items[2].cents","old_copies":599,"candidate":600}}
    noise {"endpoint":"cart","field":"$.trace","count":4}

So the demo's rewrite drops `coupon` from every cart and gets some prices wrong, while `trace` is noise.

## Compare your own services
1. Start the relay as above. `--timeout 5s` changes how long a service has to answer, which is 30 s by
   default, and `--resend` lets waiting requests outlast a restart of the primary.
2. Have each of the three services connect to `--control`, log in with its role's token, and answer the
   lines that it's sent. demo/demo.py shows how.
3. Point your clients at `--listen`, and have them mark each request as a `read` or a `write`.
4. Connect to `--control`, log in with the operator's token, and send `report`.
5. Set [rules](#rules) for the differences that don't matter, send `reset`, and read the report again
   after more traffic. If it's empty, see [what that shows](#before-you-trust-a-report-with-no-differences).

## The protocol
A message is one line, ending in LF, and a service has to ignore a last line that has no LF. A body or
an answer is any bytes but LF, and passes through unchanged. Answers in JSON are compared by field, and
any others as a whole. [Limits](#limits) has the sizes.

**Clients** connect to `--listen`, and get one reply to each request, in order.

| A client sends | It goes to |
|-|-|
| `read ENDPOINT BODY` | all three services |
| `write ENDPOINT BODY` | only the primary, since this marks it as having side effects |

ENDPOINT is one word that says what's being called, and the report is grouped by it.

| The reply | Means |
|-|-|
| `ok ANSWER` | This is the primary's answer. |
| `error unavailable` | No primary is connected, so the request went nowhere. |
| `error lost`, `error timeout`, `error answer_too_long` | The primary left, was too slow, or sent too long a line. A write may have taken effect, or may yet (see below). |
| `error bad_line`, `error too_long`, `error full` | The relay didn't take the line or has no room, and closes the connection. |

**Services** connect to `--control` and send `login TOKEN`. The token decides the role, and the reply
is `ok ROLE`, or else `error denied`, `error try_later` or `error taken`. A service is then sent
`read ID ENDPOINT BODY` or `write ID ENDPOINT BODY`. It sends back `answer ID ANSWER` on the same
connection, in any order.

A role has one service at a time. A newcomer gets it if the holder has hung up, whose last answers
still count, or if the holder has let a request time out and has answered nothing since it was asked.
Otherwise it gets `error taken`, which may take up to 3 s. A shadow that's being read slowly, for
sending more lines than it was sent requests or one that's too long, may keep its role after a hang-up
until it's been read. **So a service that gets `error taken` should try again.**

A service that falls behind isn't sent requests that have ended. For the primary, those are the ones
whose clients have their replies. For a shadow, they've timed out, been compared or been abandoned.
Only what the relay had begun to write may still arrive: what the sockets hold, and about 64 KB and one
line more. **A write within that may yet take effect after its client got `error timeout`.**

**Operators** log in the same way. `report` is answered by `ok N` and N lines like those above, with
the commonest differences first. `reset` clears all but the `relay` line and the rules, and abandons
the requests that are pending. Send it once a new candidate has logged in.

| In the report | Is |
|-|-|
| `not_copied` | reads that came while a shadow was absent, or while there was no room for copies |
| `abandoned` | copied requests that weren't compared, since an old copy didn't answer, room ran out or a `reset` came first |
| `pending` | copied requests that are waiting for an answer, or whose comparison isn't in the report yet |
| `partly_listed` | requests with a difference that the report had no room for |
| `unchecked` | compared requests in which nothing could be judged, since the old copies disagreed on the answer as a whole. Two objects or two lists never do, whatever they hold |
| `unanswered` | compared requests for which the candidate was silent, late or gone, or sent too long a line, whether or not the old copies agreed. An empty answer is an answer |
| `excused` | requests with no difference that would have had one without any rules |
| `used` | requests judged under a rule whose comparison reached its field, since it was set or the report was reset. A misspelled rule shows 0 |
| `kind` | `missing`, `extra`, `wrong_type`, `wrong_value`, or `unanswered` if the candidate gave no answer where the old copies agreed |
| `example` | the first request's values. An answer that isn't JSON is shown as `{"not_json":TEXT}`. There and in `request`, `\xe9` stands for one byte |
| `count` | requests, however many of a list's items had the pattern |

`copied` is `compared` + `abandoned` + `pending`, apart from comparisons that a `reset` has cleared.
So the report is complete once `pending` is 0.

A request can be both `unchecked` and `unanswered`, and an abandoned one is neither. Unchecked requests
are also listed, between the differences and the noise, by endpoint and by whether the candidate
answered. The commonest come first, and `request` is the first of them to be compared:

    unchecked {"endpoint":"clock","answered":false,"count":5,"request":"0"}

## Restarting the primary
When the primary hangs up, is disconnected or is taken over, the clients that were waiting for it get
`error lost`. With `--resend`, their requests keep waiting instead. The next primary to log in is sent
them as they were, oldest first and ahead of any new one, and the clients get its answers.

- **A write that the relay had begun to send isn't carried over,** since it may have taken effect. Its
  client gets `error lost` at once. That's from when the relay begins to write the batch of about 64 KB
  that it's in, however little of that arrives. A write that was still queued is carried over.
- A request is carried over only once, since it may be what crashes the service. If its second primary
  also leaves without answering, its client gets `error lost` at once.
- The timeout still runs from when the relay took the request. After `error timeout`, no later primary
  is sent it.
- A request that comes while no primary is connected still gets `error unavailable` at once.
- The shadows aren't sent a request again, or late, and their answers are kept. A carried request is
  counted once, and is compared only by the answer that its client got.

## Rules
An operator says how a field is compared with `rule ENDPOINT HOW FIELD`, which replaces any rule that
the field has, and removes that with `unrule ENDPOINT FIELD`. FIELD is the rest of the line, spelled
just as the report's `field` is. The reply is `ok`, `error bad_rule`, `error no_rule` or
`error too_many_rules`, and the connection stays open.

| HOW | Means |
|-|-|
| `ignore` | The field and all inside it give no difference or noise, even if missing or extra. It can't be `$`. |
| `within AMOUNT` | Numbers agree if they're at most this far apart, exactly, and the candidate has to agree with one old copy. AMOUNT is like `5` or `0.10`. |
| `unordered` | A list's items are matched by their whole value, whatever other rules say. Repeats are matched in order. |
| `key NAME` | They're matched by the value of their member NAME, and those without it among themselves, in order. |
| `map` | An object's members are all spelled `.*`, as in `$.users.*.cents`, in rows and in other rules. |

With the last three, what neither old copy has is `extra` only if all their items or names match each
other's, and is otherwise skipped. In `at`, a member keeps its name, and an item has its position in
the primary's list, or else in the candidate's. A rule has no effect on values of other types.

A request is judged by the rules in force when the relay took it, and existing rows stay. Rules outlast
a `reset`.

Here a host name, a timing and shuffled tags drown a wrong price (the examples are left out):

    comparisons {"compared":100,"differed":90,"partly_listed":0,"unchecked":0,"unanswered":0,"excused":0}
    difference {"endpoint":"cart","field":"$.tags[*]","kind":"wrong_value","count":48,…}
    difference {"endpoint":"cart","field":"$.host","kind":"wrong_value","count":40,…}
    difference {"endpoint":"cart","field":"$.ms","kind":"wrong_value","count":40,…}
    difference {"endpoint":"cart","field":"$.prices.A17","kind":"wrong_value","count":1,…}
    difference {"endpoint":"cart","field":"$.prices.B52","kind":"wrong_value","count":1,…}

The operator sends:

    rule cart unordered $.tags
    rule cart ignore $.host
    rule cart within 5 $.ms
    rule cart map $.prices
    reset

The same requests then leave just the bug:

    comparisons {"compared":100,"differed":2,"partly_listed":0,"unchecked":0,"unanswered":0,"excused":88}
    difference {"endpoint":"cart","field":"$.prices.*","kind":"wrong_value","count":2,…}
    rule {"endpoint":"cart","field":"$.host","how":"ignore","used":100}
    rule {"endpoint":"cart","field":"$.ms","how":"within 5","used":100}
    rule {"endpoint":"cart","field":"$.prices","how":"map","used":100}
    rule {"endpoint":"cart","field":"$.tags","how":"unordered","used":100}

## Before you trust a report with no differences
`"differed":0` speaks only for what was judged, so read these counts too.
- `pending` should be 0, and `compared` should be as large as you expect.
- `unanswered` should be 0. If a request is unchecked, a candidate that hangs on it has no difference.
- `unchecked` requests would have passed with any answer. Their lines say which endpoints to check in
  another way.
- `excused` requests passed only because of your rules.
- `not_copied` and `abandoned` requests were never compared.

The fields in the `noise` lines weren't judged either, even in requests that count as checked. Every
noisy field has a line until those are full.

## Limits

### Sizes
| What | Limit |
|-|-|
| A line | It has at most 1 MiB. A service has to accept 20 bytes more, for the id that the relay adds. |
| An ENDPOINT | It has 1 to 128 printable ASCII characters, and no space. A key's NAME has the same form. |
| A field's name | It has at most 200 bytes. The report cuts a longer one, which then ends in `…`, in `field` and in `at`. |
| Rules | There can be 1,000 in all. An AMOUNT has at most 40 characters. |
| Differences | The report lists 10,000, and at most 1,000 for one endpoint. Requests with others are `partly_listed`. |
| Other rows | It lists 10,000 groups of unchecked requests, and 10,000 noisy fields. Further unchecked requests are still counted, and further noise is still not judged. |
| Copies | Requests that wait to be compared may hold 64 MiB. |
| Clients | There's room for 25 with a memory limit of 200 MB, 32 with 256 MB, 192 with 1 GB and 448 with 2 GB. |

The memory limit is set as in `STET_MEMORY=2G`, and is otherwise the container's or the machine's. Under
2 GB, the room for copies and for the report's rows shrinks (src/budget.stet), and a very large
comparison may be abandoned, along with the small ones in its batch.

### Differences that can be missed
- **A candidate may drop a field that's noise.** `{"t":1}`, `{"t":2}` and `{}` give only a noise row.
- **`unordered` matches whole values.** So a timestamp in each item hides a wrong price or an empty
  list, even with an `ignore` rule for the timestamp. Use `key` there.
- **Nearly valid JSON is compared as a whole,** byte for byte. That's JSON with a repeated name, half a
  surrogate pair, a byte that isn't UTF-8, a `NaN`, a byte-order mark or over 100 levels. If such an
  answer has a timestamp, every real difference in it is hidden, and the request is `unchecked`.
- **Plain text that's a JSON number is compared by value,** so the versions `1.10` and `1.1` agree.

### Differences that aren't the candidate's fault
- **Generated names look extra.** A member that neither old copy has is `extra`. So with answers such
  as `{"a1":…}`, `{"b2":…}` and `{"c3":…}`, a faultless candidate gets a new row for each request, and
  those can use up the endpoint's 1,000. Give that object a `map` rule.
- **The three services are taken to share their data,** since writes reach only the primary. A slower
  candidate can see a write that came after the old copies had answered, and is blamed for it.
- **A cut name can't have a rule,** so a FIELD that ends in `…` gets `error bad_rule`. A rule on a field
  further out, such as `ignore` or `map`, still applies.

### Connections and restarts
- There's no TLS and clients don't log in, so run the relay on a network that you trust.
- A client's requests are relayed one at a time, so it needs several connections to overlap them.
- A client that sends about 4 MB before it reads any reply stalls.
- A client that hangs up keeps its slot while its request waits.
- A client or an operator that is idle for 60 s is disconnected.
- Shadows share the relay's core. While one answers with lines of 1 MB, a client's request can take
  about 3 ms longer. Recording a request that has 10,000 noisy fields or more can delay clients by 10
  to 25 ms, and so can recording hundreds of requests a second that each have 1,000 differences.
- Under `--resend`, a request that crashes two primaries loses the unanswered ones that were carried
  over with it.
- The report and the rules are kept only in memory, so they're lost when the relay restarts.
- Ids begin at 1 when the relay restarts. So if a service sends an old answer on a new connection, it
  can reach another client.

## What's proved
Each proof is about one step, such as taking a request or recording an answer, for the calls that
return. That the steps add up to a working relay is only tested. `stet prove --list-claims` prints the
exact claims.

1. **A client gets the primary's answer.** What the primary sends under a waiting request's id becomes
   the reply to that request and no other, byte for byte. If the primary leaves, a waiting request is
   carried over unchanged, or else its reply is `error lost`.
2. **A shadow can't change a client's reply, or get its request refused,** by joining, answering,
   staying silent or leaving. What a shadow costs in time and memory is only tested.
3. **A write is never copied,** and it's handed over for sending at most once, even if the primary
   changes. No request is handed over once it has ended. Writing to the socket is only tested.
4. **The candidate is blamed only where both old copies agreed** and it didn't, under any rules. One
   that answers just as either old copy did is never blamed. Reading JSON into fields, `within`, and
   matching the items of lists are only tested.
5. **A comparison loses no difference silently.** Its pattern is listed, or the request counts as
   `partly_listed`. A request that passes only because of rules counts as `excused`, and one in which
   nothing could be judged as `unchecked`. A comparison doesn't look inside a field that is itself noise
   or a difference, at items beyond two old lists of different lengths, or at what a rule ignores or
   skips.
6. **No copied request goes missing.** A read is copied whenever all three services are connected and
   there's room, and is then counted as compared, abandoned or pending. That the report records each
   compared request once is only tested.
7. **Nobody answers as a service, reads the report or changes a rule without that role's token.** The
   check of the token itself is the library's, and isn't proved here.

## What's only tested
- **The relay as a whole** is tested on a simulated network, by examples and against a model in which
  services come, stall and go (src/scenes/, src/main.tests). That covers the order of replies, timeouts,
  when a newcomer gets a role, which requests are carried over and in what order, and shutdown.
- **The details of a comparison** are tested by examples and against plain models (the other .tests
  files in src/). Besides those named above, they are how names are spelled and cut, how long values are
  shown, and that only noise is listed as noise.
- **The rest of the report** is tested in both places. That covers its lines and their order, that its
  noise counts are exact, the `writes`, `not_copied` and `used` counts, and reading `rule` and `unrule`.
- **Load** is tested on the built program, with real sockets (test/load.py, test/services.py). Those
  scripts use many clients, the largest lines, little memory, and services that stall or flood the relay.

`stet prove` checks the proofs, and `stet test --scripts` runs all the tests.

## What's checked at run time
An endpoint's form and the timeout are checked as they're read. Indexes, counters and the depth of
recursion keep a guard where they aren't proved safe. If one fails in a comparison, or that runs out of
memory, its batch is counted as `abandoned`.

## The source
| In src/ | What it does |
|-|-|
| main.stet | It reads the options, starts the two listeners, and says which code may use which state. |
| budget.stet, shutdown.stet | They set how much memory the shadow work may take, and the timing of a shutdown. |
| protocol.stet | It reads and writes the lines. |
| client.stet | It serves a client. |
| login.stet, service.stet, operator.stet | The first checks a token, and hands the connection to one of the others. |
| relay.stet | It's the state that the connections share, and routes requests and answers among the next three. |
| seats.stet | It knows who holds each role, and when a newcomer may take over. |
| calls.stet | It keeps the requests that clients are waiting on. |
| trials.stet | It keeps the copied requests and their answers, until they can be compared. |
| comparer.stet | It compares finished trials in the background, and records what it finds. |
| compare.stet, compare_spec.stet | The first compares one request's three answers, and the second defines the terms of its claims. |
| fields.stet | It reads an answer into fields, and names them. |
| matching.stet, tolerance.stet | They match the items of lists for `unordered` and `key`, and compare numbers for `within`. |
| rules.stet, rulebook.stet | The first holds one endpoint's rules, and the second all those in force, with their `used` counts. |
| report.stet, excerpt.stet | The first groups and counts what was found, and the second shortens its examples. |

A module's tests are beside it, in a .tests file. Those in src/scenes/ run the whole relay, with a file
for each subject and their helpers in harness.tests.
