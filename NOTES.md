# Notes

## Open questions
- **Should HEAD be refused?** SPEC.md lists no HEAD route, but RFC 9110 asks for one beside each GET.
  HEAD is answered as GET is, without the body.
- **What is half a surrogate pair, such as a lone `\ud83d`, in a name or a note?** It is JSON, but
  UTF-8 can't keep it as sent. It is `invalid_field`.

## Rules that must always hold
1. Concrete that is too old, or whose slump is outside the plan, is never accepted or placed.
2. Every litre that I ordered is in exactly one of my pour's totals, and they agree with its loads.
3. No truck takes a pour over its order, and no ticket is counted twice.
4. The record stands: nothing is deleted, a plan never changes, a settled load is final, and a closed
   pour changes only its crew.
5. Only I and my crew can see my pour or touch its loads, and only I can change its order, change its
   crew or close it.
6. What the service said it saved is still there after a crash, and no two pours share an id.

## Other rules
- Only the token decides who gets in. `Host`, `Origin` and cookies make no difference, so a proxy in
  front must never add a token itself.
- An `Idempotency-Key` header is ignored. A load's ticket is what makes logging it safe to retry.
- A body that begins with a byte-order mark is `bad_json`. `-0` is the integer 0.
- A name that is taken out of TOKENS stays on its pours and loads, but can't be in a new crew list.
- The service won't start if TOKENS is unset, gives a token twice, or has one that isn't 16 or more
  ASCII letters, digits and hyphens. A name may have several tokens. It has at most 255 bytes, and no
  colon, comma or double quote.
- PORT defaults to 8080, and DATA to `data`. The service prints `ready` and its port on standard
  output once it's listening.
- The server library's own refusals keep their status, and have the same `{"error":"word"}` form.
  They include 414 for a path over 4,096 bytes, 503 for overload, and 507 for a full disk or memory.
  After the word `unsure`, the change may or may not have been saved.
