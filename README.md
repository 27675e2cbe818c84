# Shadow Traffic Comparer

A TCP relay that shows where a rewritten service behaves differently from the one it will replace.
Two copies of the old service (the *primary* and the *secondary*) and the new one (the *candidate*)
dial in. A client's request goes to all three, and the client gets the primary's answer. The relay
compares the answers field by field, treats fields on which the old copies disagree as noise, and
groups the other differences by pattern, with a short example of each.

## Try it

    stet build
    export TOKENS=$(for role in primary secondary candidate operator; do
      python3 -c "import secrets; print('$role:' + secrets.token_hex(16))"; done | paste -sd,)
    tmp/main --listen 127.0.0.1:7000 --control 127.0.0.1:7001 &
    sleep 1; python3 demo/demo.py 7000 7001; kill $!

The demo plays a client and the three services, and ends with the report:

    relay {"connected":["primary","secondary","candidate"],"writes":1,"copied":4,"not_copied":0,"abandoned":0,"pending":0}
    comparisons {"compared":4,"differed":4,"partly_listed":0}
    difference {"endpoint":"cart","field":"$.coupon","kind":"missing","count":4,"request":"1","example":{"at":"$.coupon","old_copies":null}}
    difference {"endpoint":"cart","field":"$.items[*].cents","kind":"wrong_value","count":2,"request":"3","example":{"at":"$.items[2].cents","old_copies":599,"candidate":600}}
    noise {"endpoint":"cart","field":"$.trace","count":4}

`--timeout 5s` changes how long a service has to answer, which is 30 s by default. There's no TLS
and clients don't log in, so run it on a network that you trust.

## The protocol
A message is one line of at most 1 MiB, ending in LF. A body or an answer is any bytes but LF, and
passes through unchanged. Answers in JSON are compared by field, and any others as a whole.

**Clients** connect to `--listen`, and get one reply to each request, in order.

| A client sends | It goes to |
|-|-|
| `read ENDPOINT BODY` | all three services |
| `write ENDPOINT BODY` | only the primary, since this marks it as having side effects |

ENDPOINT is up to 128 printable ASCII characters with no space, and the report is grouped by it.

| The reply | Means |
|-|-|
| `ok ANSWER` | This is the primary's answer. |
| `error unavailable` | No primary is connected, so the request went nowhere. |
| `error lost`, `error timeout`, `error answer_too_long` | The primary left, was too slow, or sent too long a line. A write may have taken effect. |
| `error bad_line`, `error too_long`, `error full` | The relay didn't take the line or has no room, and closes the connection. |

**Services** connect to `--control` and send `login TOKEN`. The token decides the role, and the reply
is `ok ROLE`, or else `error denied`, `error try_later` or `error taken`. A service is then sent
`read ID ENDPOINT BODY` or `write ID ENDPOINT BODY`. It sends back `answer ID ANSWER` on the same
connection, in any order.

**Operators** log in the same way. `report` is answered by `ok N` and N lines like those above, with
the commonest differences first. `reset` clears all but the `relay` line, as for a new candidate.

| In the report | Is |
|-|-|
| `not_copied` | reads that came while a shadow was absent, or while there was no room for copies |
| `abandoned` | copied requests that weren't compared, since an old copy didn't answer or room ran out |
| `pending` | copied requests that are waiting for an answer, or whose comparison isn't in the report yet |
| `partly_listed` | requests with a difference that the report had no room for |
| `kind` | `missing`, `extra`, `wrong_type`, `wrong_value`, or `unanswered` if the candidate was silent |
| `count` | requests, however many of a list's items had the pattern |

## What's proved
- Of three parsed answers, a field is listed against the candidate only if both old copies agreed on
  it and the candidate didn't. A candidate that answers just as either old copy did is never blamed
  (src/compare.stet).
- Only a line that begins with `read` is taken as free of side effects, and only such requests are
  queued for a shadow or put in a line for one (src/protocol.stet, trials.stet, service.stet).
- In the relay's shared state, a request is accepted whenever the primary is connected. The primary's
  answer becomes that request's reply at once, and changes no other's. A shadow that joins, answers,
  stays silent or leaves changes nothing that a client can see (src/relay.stet, calls.stet).
- The reply line holds the answer byte for byte (src/protocol.stet).
- The sizes counted for unfinished comparisons stay within their budget (src/trials.stet).

## What's only tested
- Reading JSON into fields, pairing the three answers to a request, that no difference is missed,
  and the report's grouping, counts and examples.
- The connections: that each has its token's role, carries the right lines and doesn't wait for
  another, that a write is sent only once, and timeouts and shutdown (src/main.tests).
- Many clients, the largest lines, shadows that stop reading, and little memory (test/load.py).

## The source
client.stet, login.stet, service.stet and operator.stet handle the connections. They share
relay.stet, which keeps the clients' requests (calls.stet) apart from the copies (trials.stet). In the
background, comparer.stet takes finished trials through fields.stet and compare.stet to report.stet.
