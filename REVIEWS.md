# Reviews

## 2027-01-06, at 7d87bc6 (after corrections)
**No bug was found in the routes or their rules.** One gap that NOTES.md names is worse than it says,
and is the first item for the owner below.

### What was tried, on the built program
- 40,000 random requests on 400 pours, against a model written from SPEC.md, with restarts between.
  They aimed at the edges of age, slump, water and the order, with strangers, repeats and crew changes.
- Odd numbers, times, text, JSON, paths, queries and headers. Bodies at and over the limit, chunked
  and pipelined.
- 300 races of corrections with retests, placing, rejecting, logging, a cut in the order and the close.
  16 kills and stops during some 27,000 corrections lost nothing that was answered.
- A pour of 5,000 loads, each corrected, retested three times and given the longest note. It was read
  in 0.2 s. Of 10,020 pours that one owner asked for, 16 at a time, just 10,000 were created.
- Both kinds of old data, DATA behind a link, DATA removed or replaced while in use (503), a second
  copy on the same DATA (refused), and each of its files cut, emptied, altered or removed.
- slow/full_service.py, with 100,000 pours and 2,000,000 loads. It passed, and restarted in 11 s.
- Not tried: full memory, or a full disk.

### For the owner to decide
Each of these was seen. 2 to 6 follow SPEC.md, and use a plan with a slump of 75 to 125 mm and
10 litres of water per m³.

1. **A data file that is cut short after a kill can lose answered changes with no warning at all.**
   Create 600 pours, kill the service, cut `state.1` exactly between two saved changes (here at byte
   44,584), and start it. 155 pours were gone, and the next one got id 446 again. NOTES.md says that
   the log tells of this, but it does so only if the cut is inside a change. It takes outside damage,
   such as a bad copy, and after a clean stop a cut that loses a change is refused. Is that enough?
   If so, NOTES.md shouldn't promise the log line.
2. **A mistyped volume can still condemn a good truck.** Log an 8,000-litre truck as 800, with a slump
   of 60. It's rejected, so correcting it is `already_settled`. Add 40 litres of water, half of its true
   allowance, and retest at 90. It's rejected for `water`, for good, and stays in the log at 800.
   Should a load that failed on slump alone be correctable?
3. **A load that the crew have found to be over-watered can still be placed.** Log 8,000, retest with
   80 of water, and correct it to its true 6,000. That is `over_allowance` and leaves no mark on the
   load. Placing 6,000 then succeeds, and shows 2,000 returned that never came. This is the open
   question in NOTES.md.
4. **A correction upwards raises the allowance.** Log 8,000, correct it to 20,000, and retest with 200
   of water. It passes and can be placed. `logged_volume_l` and `corrected_by` do show the change.
5. **A volume that was typed too high is never refused at placing, and is then final.** Log an
   8,000-litre truck as 18,000 and place 8,000. The load shows 10,000 returned, and correcting it is
   `already_settled`, so the log won't match the bill.
6. **A late retry of a correction undoes a newer one.** Send 8,000, then 7,500, then the first again.
   The load is at 8,000, and nothing on it shows the 7,500. Tickets and retests are safe to retry late.

Already decided, and still so: after three good retests, a fourth with a slump of 300 and 900 litres of
water is `limit_reached`, and the load can be placed.

## 2027-01-06, at 4118168 (a second look, at the same code)
**No bug was found.** This review went where the one above didn't.

### What was tried, on the built program
- Full memory, with STET_MEMORY at 64 and 256 MB. Changes got 507 and long logs 503, as README.md
  says. It restarted while full, and with more memory it had just the changes that it had answered.
- A full or failing disk, by a limit on file size and by injected errors in writes and syncs, with one
  sync of 35 s. No answered change was lost, no refused one was saved, and the totals matched the loads.
- 83,000 crew changes on 3,000 pours, with 12 kills as DATA was being rewritten. After each kill, every
  page of 15 callers was right.
- Upgrading from both older builds and going back, after a kill and after a stop. An older build
  refused just the data that README.md says it does, and left it unharmed.
- Every Unicode character in a note, raw and escaped. Every date from 1999 to 2100, real or not, at the
  age limit across midnight. 20,000 good and bad bodies, nested up to 400 deep, against another parser.
- Odd names and long tokens in TOKENS, and 4,000 callers. HTTP/1.0, upgrades, half-closed connections,
  and conditional or doubled headers. A caller who was taken off the crew halfway through a body (404).
- 100 readers who stall on a long log, 800 unfinished requests from strangers, and a standard error
  that is full or never read. None held up another caller.
- Not tried: a disk that is really full, or a real power cut.

### For the owner to decide
Each of these was seen, and none breaks SPEC.md. The plan is as above, with a limit of 90 minutes. Each
truck has 8,000 litres, so 80 of water are allowed, and was batched at 08:00 and tested at 08:40.

1. **Retests that arrive out of order let an over-watered load be placed.** Log a slump of 60. Bob's
   retest of 08:55 (slump 100, water 50) arrives first, and passes. Ann's of 08:50 (slump 70, water 60)
   is then `before_test` and leaves no mark. The load is placed with 110 litres in it and 50 on record.
   In the right order it's rejected for `water`. A retest with the same time as the test before it is
   dropped too, even with 500 litres. Should such water count, or do the crew reject the load by hand?
2. **A late retry of a crew change lets someone back in.** Ann sets the crew to Bob and Cat, then to Cat
   alone, and then the first request arrives again. Bob can log loads once more.
3. **A retried creation makes a second pour,** even with the same `Idempotency-Key`, which NOTES.md says
   is ignored. The crew can use both, and one ticket was accepted in each, so a truck can count twice.
4. **A mistyped time condemns a good truck.** Type April for May in `batched_at`, and it's rejected for
   `age`. Logging it rightly is `ticket_conflict`, and a retest is `already_settled`. Under a made-up
   ticket it passes, but the log then has 16,000 litres for a bill of 8,000.
5. **Concrete that went in late can't be recorded truthfully.** A finish of 09:31 is `too_old`, and the
   pour can't close until the load is settled. The crew must reject concrete that is in the slab, or
   send a false 09:30, which is taken and leaves no sign on the load of the first try.
6. **A copy of DATA that is made while the service runs may not open.** Copy `state.0`, let the service
   rewrite its files (here after a few thousand crew changes), and then copy the rest. Two of three
   such copies were refused as damaged, though 40 quick ones all opened. README.md says to back up, but
   not how. Should it say to stop the service first?
