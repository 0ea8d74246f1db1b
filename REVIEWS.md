# Reviews

## 2027-01-06, at 7d87bc6 (after corrections)
**No bug was found in the routes or their rules.** One gap that NOTES.md names is worse than it says,
and is the first item for the owner below.

### What was tried, on the built program
- 40,000 random requests on 400 pours, against a model written from SPEC.md, with restarts between.
  They aimed at the edges of age, slump, water and the order, with strangers, repeats and crew changes.
- Odd numbers, times, text, JSON, paths, queries and headers. Bodies at and over the limit, chunked
  and pipelined.
- 300 races of corrections with retests, placing, rejecting, logging, a cut in the order and the close.
  16 kills and stops during some 27,000 corrections lost nothing that was answered.
- A pour of 5,000 loads, each corrected, retested three times and given the longest note. It was read
  in 0.2 s. Of 10,020 pours that one owner asked for, 16 at a time, just 10,000 were created.
- Both kinds of old data, DATA behind a link, DATA removed or replaced while in use (503), a second
  copy on the same DATA (refused), and each of its files cut, emptied, altered or removed.
- slow/full_service.py, with 100,000 pours and 2,000,000 loads. It passed, and restarted in 11 s.
- Not tried: full memory, or a full disk.

### For the owner to decide
Each of these was seen. 2 to 6 follow SPEC.md, and use a plan with a slump of 75 to 125 mm and
10 litres of water per m³.

1. **A data file that is cut short after a kill can lose answered changes with no warning at all.**
   Create 600 pours, kill the service, cut `state.1` exactly between two saved changes (here at byte
   44,584), and start it. 155 pours were gone, and the next one got id 446 again. NOTES.md says that
   the log tells of this, but it does so only if the cut is inside a change. It takes outside damage,
   such as a bad copy, and after a clean stop a cut that loses a change is refused. Is that enough?
   If so, NOTES.md shouldn't promise the log line.
2. **A mistyped volume can still condemn a good truck.** Log an 8,000-litre truck as 800, with a slump
   of 60. It's rejected, so correcting it is `already_settled`. Add 40 litres of water, half of its true
   allowance, and retest at 90. It's rejected for `water`, for good, and stays in the log at 800.
   Should a load that failed on slump alone be correctable?
3. **A load that the crew have found to be over-watered can still be placed.** Log 8,000, retest with
   80 of water, and correct it to its true 6,000. That is `over_allowance` and leaves no mark on the
   load. Placing 6,000 then succeeds, and shows 2,000 returned that never came. This is the open
   question in NOTES.md.
4. **A correction upwards raises the allowance.** Log 8,000, correct it to 20,000, and retest with 200
   of water. It passes and can be placed. `logged_volume_l` and `corrected_by` do show the change.
5. **A volume that was typed too high is never refused at placing, and is then final.** Log an
   8,000-litre truck as 18,000 and place 8,000. The load shows 10,000 returned, and correcting it is
   `already_settled`, so the log won't match the bill.
6. **A late retry of a correction undoes a newer one.** Send 8,000, then 7,500, then the first again.
   The load is at 8,000, and nothing on it shows the 7,500. Tickets and retests are safe to retry late.

Already decided, and still so: after three good retests, a fourth with a slump of 300 and 900 litres of
water is `limit_reached`, and the load can be placed.
