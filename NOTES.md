# Notes

## Open questions
None.

## Rules that must always hold
1. Concrete that is too old is never accepted or placed. A load is accepted or placed only if its
   latest test is within the plan, and all its added water is within the allowance for the volume
   that it has now.
2. Every litre that I ordered is in exactly one of my pour's totals, and they agree with its loads,
   after any correction too.
3. No truck or correction takes a pour over its order, and no ticket is counted twice. A retested
   truck counts once, and so does every stored retest's water, in whatever order the retests arrived,
   even when requests race or are retried after a crash.
4. The record stands: nothing is deleted, a plan never changes, no test is ever changed or lost, and a
   closed pour changes only its crew. A settled load's verdict is final, except that one which was
   rejected for slump alone can be retested, and so come back. A correction never changes a load's
   verdict or what was placed, and the volume that it was first logged with is never changed or lost.
5. Only I and my crew can see my pour or touch its loads, and only I can change its order, change its
   crew or close it.
6. What the service said it saved is still there after a crash, and no two pours share an id.

## Other rules
- `Host` isn't checked, so a proxy in front must never add a token itself.
- An `Idempotency-Key` header is ignored. A load's ticket is what makes logging it safe to retry.
- A body that begins with a byte-order mark is `bad_json`. `-0` is the integer 0.
- A name that is taken out of TOKENS stays on its pours and loads, but can't be in a new crew list.
- The service won't start if TOKENS is unset, gives a token twice, or has one that isn't 16 or more
  ASCII letters, digits and hyphens. A name may have several tokens. It has at most 255 bytes, and no
  colon, comma or double quote.
- PORT defaults to 8080, and DATA to `data`. The service prints `ready` and its port on standard
  output once it's listening.
- The server library's own refusals keep their status, and have the same `{"error":"word"}` form.
  They include 400 for what isn't HTTP, 503 for overload, and 507 for a full disk or memory. After
  the word `unsure`, the change may or may not have been saved.
- The service won't start if DATA is damaged, except for the file cut short under Limits in README.md.

### Decided by the owner
These were open questions. Where SPEC.md says otherwise, they stand.
- **Another site's page can't write with a cookie and without JSON's content type.** Even with a good
  token, that is `unauthorized`. Sending `Content-Type: application/json`, or no cookie, gets it through.
- **One caller may fill the service.** Nobody's share of the 2,000,000 loads is limited, so one caller
  with 400 full pours stops all logging for good. Memory may fill first (README.md has the sizes).
- **The pours of someone who leaves TOKENS aren't handed over.** Nobody can close them or change their
  crew or order, and whoever is later given that name owns them.
- **The server library may read more variables than PORT, DATA and TOKENS:** HOSTS, DATA_THERE,
  BACKUP_SENT, BACKUP_MAX_LAG and some that begin with STET_. Unset, they do nothing. A bad value can
  stop the start. With HOSTS set, another host name gets 421, and DATA_THERE=1 refuses an empty DATA.
- **A path of over 4,096 bytes is 414,** and not 401 or 404.
- **HEAD is answered as GET is,** without the body.
- **Half a surrogate pair,** such as a lone `\ud83d`, in a name or a note is `invalid_field`.
- **A fourth retest is `limit_reached` and isn't stored,** even if its slump or water would fail. The
  load can still be placed on its third, so the crew reject by hand a load that they no longer trust.
- **A lower volume that would put a load's water over its allowance is `over_allowance`,** and changes
  nothing. An accepted load can still be placed at the volume it had, so the crew reject it by hand.
