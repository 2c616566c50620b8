# Reviews

## 2027-01-07, at 4ea7b12
One bug, which stalls requests but harms no data. No wrong count, offer, booking or release was
found. Day 0 is today, and the limits are 14 and 2 unless they're given.

### Bug: adding one firefighter from several requests at once stalls, and can fail for everyone
- **Input.** Create a firefighter. Send several `POST /crews/:id/memberships` at the same moment,
  each with `{"firefighter_id": F, "first_day": DAY_1}`, and no `Idempotency-Key`. They may be for
  different crews, or repeats for one. It depends on timing, so try 30 rounds or so, each with a new
  firefighter.
- **The right answer.** One gets 201 and the others 409 `already_in_a_crew` (rule 6 in NOTES.md),
  in well under a second. Eight bookings of one crew at once do just that, in 60 rounds of 60.
- **What it did.** Some rounds hang, on a server with nothing else to do, and its log reports
  deadlocks (40P01). In the round of 16 that hung, all 16 got 503 and none got 201. An unrelated
  `GET /limits` took up to 4 s in that run. Another run, of 32 at a time, had 30 replies of 503.

  | Requests at once | Rounds that hung | For how long |
  |-|-|-|
  | 2 | 17 of 69 | 1 s |
  | 3 | 8 of 16 | 1 to 8 s |
  | 4 | 9 of 45 | 1 to 14 s |
  | 8 | 3 of 27, and 2 of 60 for one crew | 25 s |
  | 16 | 1 of 30 | 30 s |

### For the owner to decide
Each follows NOTES.md, and was seen in the running program. The first four can leave someone past
the limit, or hide that they are.

1. **Should cancelling remove a rest that later duty relies on?** A release keeps such a rest. Ann
   works days -13 to -1, so a booking for days 2 to 5 rests her, and she's then given her own
   assignment on days 8 to 19. Cancelling gets 204, and her count through day 19 goes from 12 to 25.
   Nothing warns of it unless the later duty is a booking too. A release also drops a rest that
   another booking repeats, so cancelling that one can then remove the only rest left.
2. **Should any leader be able to reset the count of someone who is between crews?** Ann works days
   -16 to -3, and is in no crew on days -2 and -1. Another crew's leader backdates a membership and
   a rest for those two days, and her count goes from 14 to 0. A leader can also add a stranger for
   one day, delete an assignment that the agency planned for her in that crew's log, and delete the
   membership again.
3. **Should a booking's rest excuse someone when the crew is kept longer?** Ann has her own
   assignment on days 17 to 20, so a booking for days 2 to 13 rests her on days 15 and 16. The
   leader records that the whole crew worked those two days. Bo's count is 16 and hers is 0, with no
   warning. If she worked too, the leader has to know to record that as her own assignment.
4. **Should a booking warn of duty after its trip?** With that same booking, the agency raises
   `rest_days` to 3. Her count through day 20 is then 18, and the booking has no warnings.
5. **Should an offer hold someone back for later in a trip?** A crew that needs one person, and has
   two who are fresh, is `incomplete` for days 2 to 19, though one could relieve the other.

### What was tried
- 208 random seasons of two crews and seven people, with six pairs of limits, transfers, lapsing
  qualifications and days going by: about 500 bookings, 1,200 releases and 240 cancellations among
  leaders' edits. Counts, `over_limit`, a booking's entries and the rests that a release keeps all
  agreed with a separate model. Bookings agreed with their offers, no refusal changed anything, and
  only the agency took away a worked day.
- Strangers and wrong roles, odd names, malformed bodies and queries, and dates at 2000 and 2099.
- Repeats under one key: at once, by another caller, and after a release or a cancellation.
- 32 callers at once booking, releasing, recording and searching. A second server in another time
  zone was killed twice while busy, and its retries finished with dates and entries in agreement.
- 200 people on a year's trip with a rest every four days, and records in 2000 and 2099. Booking
  took 3 s, and a release about 2 s. A repeat of that booking gets 409 `already_done`.

## 2027-01-07, at 6ae1bdc
A second look at the same code, where the review above didn't go. **No new bug was found.** Days and
limits are as above.

The stall above isn't confined to two POSTs. Ann's membership ends on day 20. Reopen it by a PATCH
with a null `last_day`, while another crew adds her from day 25. In 19 of 1,500 rounds the two
deadlocked and waited 1 s, though each round ended with one success and one 409.

### For the owner to decide
Each follows NOTES.md or README.md, and was seen in the running program.

1. **Should a booking warn that its crew is also at another fire?** A crew is on an assignment for
   days -2 to 0, and is booked for days 3 to 8. That fire runs on, so its leader extends the
   assignment to day 6, and gets 204. The booking's `over_limit` and `shortages` are both empty, so
   nothing tells the dispatcher that the crew can't leave on day 2.
2. **Should someone who stayed behind be free to work once they've rested?** Cy works days -14 to
   -1, so a booking for days 2 to 13 rests him on days 1 to 14. On day 5, with a count of 0, he
   moves to a crew that needs one person. Booking it for days 6 to 9 gets 409 `incomplete`, and its
   offer says that he's `resting`. Even the agency gets 409 `part_of_booking` for shortening that
   rest, unless it releases or cancels the crew that's still out.
3. **Should changing ADMIN_TOKEN end the token that was issued for that account?** Whoever learns
   the setting can call `POST /accounts/1/token`. After the setting is changed, the old one gets 401,
   but the issued one still acts for the agency until it's replaced too.
4. **Should a crew's size have a cap?** With 4,000 members in one crew, such as a reserve pool, a
   search takes 0.2 s. Once its leader has recorded one rest in 2007 and one in 2099, a search that
   includes that crew gets 500 for using too much CPU, so no crew is offered. With 2,000 members it
   answers in 1.6 s. Real crews are far smaller, so this isn't counted as a bug.

### What was tried
- 425 random histories of three crews and ten people, over three years, with eight pairs of limits.
  Transfers and rests were put near 60 and 400 days back, where the server decides how far to read.
  12,750 counts, 1,275 forecasts and 6,375 verdicts on offers agreed with a separate model, with
  each shortage and each replacement's `reason`. It didn't model `rests_needed`. Each of the 2,416
  offers was then booked and released, and had no warnings.
- Midnight in the agency's time zone, by the real clock. "Today", `too_late` and `already_worked`
  all changed then.
- 500 crews with five seasons recorded person by person, which is two million entries. A search took
  3 s, or 14 s when no rest had ever been long enough. Sixteen at once all finished in 16 s.
- 48 callers at once on separate crews, and booking a crew of 200 while eight leaders kept writing.
  None failed or took a second. Also races between edits and deletes of one entry, both halves of a
  transfer, crews of one name, and a release and the next booking.
- The database's connections were cut every second during 5,700 bookings, releases and cancellations
  with no `Idempotency-Key`. Dates and entries always agreed, each success was saved, and each 503
  that had been saved said that it might have been.
- Paging with filters and across a cancellation, bad cursors, another crew's ids in one's own path,
  a replaced leader's retry, replaced tokens, and odd incident names and qualification codes.
