# Notes

## Open questions
- **When do the old copies agree on a field that holds other fields?** The spec doesn't say. Here
  they agree on an object if both have an object there, and on a list if both have one of the same
  length. What's inside is judged field by field. So a candidate that drops a whole object is
  reported, even if a timestamp inside that object was noise.
- **Is silence a difference?** Here it is. If both old copies answer and agree on the answer's outer
  shape, a candidate that doesn't answer in time is reported, even if it had only been restarted.
- **Who keeps the shadows' data up to date?** Requests with side effects never reach them, so the
  relay takes it that all three services read the same data. If they don't, what a write changed
  shows up as noise.

## Rules that must always hold
1. A client gets exactly the primary's answer to its own request, or is told that there is none.
2. A client never waits for a shadow, and is never refused because of one.
3. A request that is marked as having side effects is never copied, and the primary gets it at most
   once.
4. A field counts against the candidate only when both old copies agreed on it for that request.
5. No real difference is lost silently. It is in the report, or the report counts what was left out.
6. Nobody can act as a service or read the report without that role's token.
