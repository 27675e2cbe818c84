# Notes

## Rules that must always hold
1. A client gets exactly the primary's answer to its own request, or is told that there is none.
2. A client never waits for a shadow, and is never refused because of one.
3. A request that is marked as having side effects is never copied, and the primary gets it at most
   once.
4. Under any rules, a field counts against the candidate only when both old copies agreed on it for
   that request, and a candidate that answers just as either did is never blamed.
5. No real difference is lost silently. It is in the report, or the report counts what was left out.
   Every copied request is counted as compared, abandoned or pending.
6. Nobody can act as a service, read the report or change a rule without that role's token.
7. Every compared request that the candidate didn't answer is counted as `unanswered`, and every one
   in which nothing could be judged as `unchecked`, however full the report is. No other request is.
8. An operator's rule never silently makes a request pass. Every compared request that would have
   differed without rules counts as `differed` or `excused`, never both. No other is `excused`.
9. A request is judged by the rules that were in force when the relay took it.
10. A client gets one reply to each request, in order, however often the primary changes.
11. A request that's carried over is counted once. If it's compared, the primary's answer in that
    comparison is the one that its client got.
12. The relay begins to send no service a request that has ended.
13. A name that was cut is never shown as, or given the rule of, one that wasn't.
14. A noise row's `count` is exact, however much other noise its requests had.

## Other rules
- The old copies agree on two objects or two lists, and what's inside is judged by itself. So a
  candidate that drops a whole object is reported, even if a timestamp inside it was noise.
- A member that neither old copy has is `extra`, even where names are generated, unless its object
  has a `map` rule.
- JSON is compared by value, so spacing, the order of members and `1` against `1.0` don't matter. A
  null isn't the same as a missing member.
- Nearly valid JSON is compared as a whole, byte for byte. That's JSON with a repeated name, half a
  surrogate pair, a byte that isn't UTF-8, a `NaN`, a byte-order mark or over 100 levels.
- Lists with no `unordered` or `key` rule are compared by position. If the old copies' lists differ in
  length, items that the candidate has beyond both are ignored.
- A rule can also make a request differ, since it lets the old copies agree on what had been noise.
- Under `key`, a null is a value like any other, and an item that isn't an object has no key.
- A comparison doesn't reach what's inside a field that is ignored, skipped, noise or a difference, so a
  rule in there isn't `used`. Nor does a request that came before a rule was last set add to its `used`.
- One space parts the words of `rule` and `unrule`, and a space or a CR at the end is part of FIELD.
  `rule` lines are sorted by their endpoints' and fields' bytes.
- The relay looks for overdue requests every 250 ms, so an answer just after the timeout may count.
- If the old copies give a field different types, all that's inside it is noise.
- A request that a candidate lost in a restart is unanswered, since that request may have crashed it.
- The three services are taken to share their data, so a slower candidate that sees a later write can
  be blamed.
- Requests that time out together are compared in no set order, so a row's `request` may not be the
  first that was sent.
- An example shows 80 bytes of the request and of each value, starting near the first byte that
  differs. A list, an object or a longer number is shown as a string, so only the `kind` tells it from
  one. Names that are cut, and are the same up to there, share a row.
- The report lists 10,000 differences, at most 1,000 of them for one endpoint, 10,000 groups of
  unchecked requests and 10,000 noisy fields. Further unchecked requests are still counted. A noisy
  field is left out only when those rows are full, and is still ignored as usual.
- `unchecked` lines with the same count are in order of endpoint, and then `false` before `true`.
- The report is kept only in memory. After a `reset` it tells only of requests that came later.
- Requests that wait to be compared may hold 64 MiB. With a memory limit under 2 GB, that and the
  report's rows shrink (src/budget.stet), and a very large comparison may be abandoned, along with
  the small ones in its batch.
- There's room for one client for each 8 MB of the memory limit. A client or an operator that is idle
  for 60 s is disconnected.
- A connection's first request is a `bad_line` if a browser could have sent it: its endpoint begins
  with `/`, and its body is `HTTP/1.1` and a CR.
- A client's requests are relayed one at a time, so it needs several connections to overlap them.
- Only a service's first answer to a request counts, and one with an unknown id is ignored. A
  shadow's answer that's too long counts as no answer, so a timely one after it counts.
- A shadow may send one line for each request that it's been sent. Further lines, and the rest of one
  that's too long, are read slowly (at most 10,000 lines or 64 MB a second), so its answers behind
  them may come too late.
- Reading an answer that a shadow owes may cost a client a few milliseconds. That doesn't count as
  waiting for a shadow.
- A service is disconnected if it sends a line that isn't an answer, stops for 60 s in the middle of
  a line, or leaves its socket full for 60 s. One that's only silent stays until another takes over.
  The requests that it had are not sent again, except a primary's under `--resend`.
- A write that the relay had begun to send is never resent, since it may have taken effect and rule 3
  forbids a second. That's from when the relay begins to write the batch that it's in, of about 64 KB
  and one line more, however little of that reaches the primary.
- A shadow that logs in is sent the pending requests that the relay hadn't begun to send to the last
  one in its role.
- A request uses up its one carry-over even if the primary left before it was sent that request.
- A carried request whose client gets an error is `abandoned` at once, so no later answer to it counts.
- A primary that lets a carried request time out, and has answered nothing, can be taken over, however
  little of the timeout was left for it.
- Answers that reached the relay before a service hung up still count. They get 2 s to be read, which
  is too little only for a shadow that's being read slowly.
- A newcomer waits 2.5 s for its role, and gets it if the holder leaves meanwhile. Of several, any one
  may get it. One that closes its sending side while it waits gets `error taken`.
- A stalled service is taken over at once, or up to 2 s later if it has sent something that's unread.
- Wrong tokens are throttled only if they're short and come from a public address, so tokens have to
  be random.
- At SIGTERM, requests that the primary already has get up to about 10 s to be answered. No primary can
  log in then, so those that wait for one get `error lost` within 250 ms.
