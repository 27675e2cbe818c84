# Notes

## Rules that must always hold
1. A client gets one reply to each request, in order, however often the primary changes. The reply is
   exactly the primary's answer to that request, or says that there is none.
2. A client never waits for a shadow, and is never refused because of one. The few milliseconds that
   it takes to read an answer that a shadow owes don't count as waiting.
3. A request that is marked as having side effects is never copied, and the primary gets it at most
   once.
4. The relay begins to send no service a request that has ended.
5. Under any rules, a field counts against the candidate only when both old copies agreed on it for
   that request, and a candidate that answers just as either did is never blamed.
6. A request is judged by the rules that were in force when the relay took it, and by the primary's
   answer that its client got, if it was carried over.
7. No real difference is lost silently. It is in the report, or the report counts what was left out.
   A compared request that would have differed without rules counts as `differed` or `excused`, never
   both, and no other is `excused`.
8. Every request that the relay takes is counted once, even if it's carried over. A copied one is
   counted as compared, abandoned or pending.
9. However full the report is, `unanswered` counts just the compared requests that the candidate didn't
   answer, and `unchecked` just those in which nothing could be judged. A noise row's `count` is exact,
   however much other noise its requests had.
10. A name that was cut is never shown as, or given the rule of, one that wasn't.
11. Nobody can act as a service, read the report or change a rule without that role's token.

## Other rules

### Comparing
- JSON is compared by value, so spacing, the order of members and `1` against `1.0` don't matter. A
  null isn't the same as a missing member.
- The old copies agree on two objects or two lists, and what's inside is judged by itself. So a
  candidate that drops a whole object is reported, even if a timestamp inside it was noise. If they
  give a field different types, all that's inside it is noise.
- Lists with no `unordered` or `key` rule are compared by position. If the old copies' lists differ in
  length, items that the candidate has beyond both are ignored.

### An operator's rules
- A rule can also make a request differ, since it lets the old copies agree on what had been noise.
- Under `key`, a null is a value like any other, and an item that isn't an object has no key.
- A comparison doesn't reach what's inside a field that is ignored, skipped, noise or a difference, so a
  rule in there isn't `used`. Nor does a request that came before a rule was last set add to its `used`.
- One space parts the words of `rule` and `unrule`, and a space or a CR at the end is part of FIELD.

### The report
- An example shows 80 bytes of the request and of each value, starting near the first byte that
  differs. A list, an object or a longer number is shown as a string, so only the `kind` tells it from
  one. Names that are cut, and are the same up to there, share a row.
- Requests that time out together are compared in no set order, so a row's `request` may not be the
  first that was sent.
- `unchecked` lines with the same count are in order of endpoint, and then `false` before `true`.
  `rule` lines are sorted by their endpoints' and fields' bytes.

### Clients
- A connection's first request is a `bad_line` if a browser could have sent it: its endpoint begins
  with `/`, and its body is `HTTP/1.1` and a CR.
- At SIGTERM, requests that the primary already has get up to about 10 s to be answered. No primary can
  log in then, so those that wait for one get `error lost` within 250 ms.

### Answers
- Only a service's first answer to a request counts, and one with an unknown id is ignored. A shadow's
  answer that's too long isn't its first, so a timely one after it counts.
- The relay looks for overdue requests every 250 ms, so an answer just after the timeout may count.
- A shadow that's being read slowly is read at 10,000 lines or 64 MB a second at most, so its answers
  behind the unwanted input may come too late.

### Roles
- A service is disconnected if it sends a line that isn't an answer, stops for 60 s in the middle of
  a line, or leaves its socket full for 60 s. One that's only silent stays until another takes over.
- The last answers of a service that has hung up get 2 s to be read, which is too little only for a
  shadow that's being read slowly.
- A newcomer waits 2.5 s for its role, and gets it if the holder leaves meanwhile. Of several, any one
  may get it. One that closes its sending side while it waits gets `error taken`.
- A stalled service is taken over at once, or up to 2 s later if it has sent something that's unread.
- A shadow that logs in is sent just the pending requests that the relay hadn't begun to send to the
  last one in its role. So one that a candidate lost in a restart is unanswered.
- Wrong tokens are throttled only if they're short and come from a public address, so tokens have to
  be random.

### Carrying over
- A request uses up its one carry-over even if the primary left before it was sent that request.
- A carried request whose client gets an error is `abandoned` at once, so no later answer to it counts.
- A primary that lets a carried request time out, and has answered nothing, can be taken over, however
  little of the timeout was left for it.
