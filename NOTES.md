# Notes

## Rules that must always hold
"I" is the owner of a pour.

1. **Only good concrete goes in.** Concrete that is too old is never accepted or placed. A load is
   accepted or placed only if its latest test is within the plan, and all its added water is within
   the allowance for the volume that it has now.
2. **Every litre is accounted for.** Each one that I ordered is in exactly one of my pour's totals,
   and they agree with its loads, after any correction too.
3. **The order is never overdrawn,** by a truck or a correction, even when requests race or are
   retried after a crash.
4. **Everything counts once:** each ticket, each retested truck and each stored retest's water. That
   holds in whatever order retests arrive, and when requests race or are retried after a crash.
5. **Nothing is deleted.**
6. **A plan never changes.**
7. **No test is ever changed or lost.**
8. **A closed pour changes only its crew.**
9. **A placed or rejected load stays so, with the same reasons,** except that one which was rejected
   for slump alone can be retested, and so come back.
10. **A correction never changes a load's state, its reasons or what was placed.**
11. **The volume that a load was first logged with is never changed or lost.**
12. **My pour is private.** Only I and my crew can see it or touch its loads, and only I can change
    its order, change its crew or close it.
13. **What the service said it saved is still there after a crash,** and no two pours share an id.

## Rules that override SPEC.md
Where SPEC.md says otherwise, the owner has decided that these stand.

- Another site's page can't write with a cookie and without JSON's content type. Even with a good
  token, that is `unauthorized`. Sending `Content-Type: application/json`, or no cookie, gets it through.
- A path of over 4,096 bytes is 414, and not 401 or 404.
- HEAD is answered as GET is, without the body.
- Half a surrogate pair, such as a lone `\ud83d`, in a name or a note is `invalid_field`.
- The server library may read more variables than PORT, DATA and TOKENS: HOSTS, DATA_THERE,
  BACKUP_SENT, BACKUP_MAX_LAG and some that begin with STET_. Unset, they do nothing. A bad value can
  stop the start.

## Other rules
- A body that begins with a byte-order mark is `bad_json`. `-0` is the integer 0.
- `Host` isn't checked, so a proxy in front must never add a token itself. But with HOSTS set, another
  host name gets 421.
- The server library's own refusals keep their status, and have the same `{"error":"word"}` form.
  They include 400 for what isn't HTTP, 503 for overload, and 507 for a full disk or memory. After
  the word `unsure`, the change may or may not have been saved.
- A name that is taken out of TOKENS stays on its pours and loads, but can't be in a new crew list.
  Nobody can then close its pours or change their crew or order, and whoever is later given that name
  owns them.
- The service won't start if TOKENS is unset, gives a token twice, or has one that isn't 16 or more
  ASCII letters, digits and hyphens. A name may have several tokens. It has at most 255 bytes, and no
  colon, comma or double quote.
- The service won't start if DATA is damaged, except for the file cut short under Limits in README.md.
- PORT defaults to 8080, and DATA to `data`.
