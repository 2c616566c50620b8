# Notes
README.md explains the terms, and has the main rules. No question about the spec is open.

## What must always hold
1. My duty days follow me. Changing crews or fires never takes away a day that I've worked, and a
   booking's rest never hides a day of duty that my leader or the agency recorded for my crew.
2. Only a full rest period, with no break in it, resets my count.
3. A day on which I travel is one whole duty day, whatever else I do on it.
4. No plan takes me past my limit. No forecast or offer counts on me for a day past it, and an offer
   leaves me the days to get home. If I work that trip as planned and take the rests that it lists,
   it never takes me past the limit on my later duty, and it lists a rest only if I'd pass the limit
   without one. Making a booking never takes me past the limit, or further past it, on its trip or
   on my later duty, however many dispatchers book at once.
5. A crew is offered only if it's free, and has enough qualified people on every day from leaving to
   getting home. It never has two bookings on one day, however many dispatchers book at once.
6. I'm never in two crews on the same day, and requests that clash over me each get their answer
   without stalling.
7. Only my crew's leader or the agency records my days, apart from a dispatcher's booking. Only the
   agency sets limits and qualifications.
8. A leader can't delete my last membership and leave behind what they recorded for me, unless the
   agency has deleted the earlier membership that it was recorded in. Nor can they delete my entries
   if I have no membership in their crew.
9. A booking's entries are all in the log or none is, and they always agree with its dates, however
   many dispatchers release, cancel or book at once. A release changes no entry but that booking's,
   and a refused request changes nothing.
10. A new booking has no warnings, and a booking warns whenever its whole crew has other duty on a
    trip day from today on.

## Other rules
### Counting days
- A day with nothing recorded adds no duty, but it isn't rest either, and it breaks a rest period.
  So a leader has to record a rest even between seasons.
- There's one pair of limits for everybody, and a change to it applies to past days too. Until the
  agency sets it, counts, forecasts, offers and new bookings get 409 `limits_not_set`.
- Planned entries count as if they'll happen, so a planned full rest resets a count for later days.
- An entry for a whole crew applies to whoever is a member on each of its days, even if the
  membership is recorded later, or an offer didn't count on them. Someone's own entry stays with
  them after they leave.
- Where entries share a day, duty wins over rest. The exception is someone's own rest, which excuses
  them from the duty of the crew that recorded it. A booking's rest excuses them only from a
  booking's duty. So a leader who records the crew's duty by hand has to record the own rest of
  whoever stays behind, even on days of a booking's rest.

### What leaders may record
- Neither the limit nor a booking stops an entry or a membership from being recorded. Past the
  limit, `days_left` is negative.
- A leader records someone's own days only within one membership in that crew. The agency can record
  any, such as days before they joined.
- A leader may backdate a membership, and a rest on days with no duty, since paperwork comes late.
- A leader's change or a dispatcher's release gets 409 `already_worked` if it would take away
  someone's duty on today or an earlier day. Only the agency corrects such a day. So only the agency
  may say afterward that someone stayed behind on a day that has begun and counts as their duty,
  even if a booking had rested them.
- A leader's DELETE of a membership gets 409 `has_entries` while that crew's log has the person's
  own entry, by hand or a booking's, on any day from its first day on, apart from days in their
  other memberships there. The agency may delete it, and the entries then stay.
- A leader's DELETE of someone's own entry gets 409 `not_a_member` if that person has no membership
  in the crew, past, present or planned. The agency may delete it. A membership that's only just
  been added counts, so a leader can add a stranger for one free day, delete her entry from that
  crew's log, and delete the membership again.
- A PATCH or DELETE of a booking's entry gets 409 `part_of_booking`, even from the agency, ahead of
  any other 409. A DELETE gets `already_worked` ahead of `has_entries` or `not_a_member`.

### Forecasts and offers
- Someone doesn't count toward their crew on a day of their own travel, assignment or rest. That
  includes a booking's rest that no duty wins over, even once they've fully rested or changed crews.
- Nor does a member count during a rest that only another crew gave them. Those days count as duty,
  which they'd be once this crew's work was recorded. For the rest to reset their count, their
  present leader has to record it too.
- Nobody is counted on for a day that would push their later duty past the limit, unless enough days
  are free for a full rest in between. The crew is offered before that rest is recorded.
- For `rests_needed`, each member works every trip day that they can, and their other days are as
  recorded. On a trip day when they're in the crew, a rest that only another crew gave them is taken
  as unrecorded. `over_limit_on` is the first day of later duty on which their count would be past
  the limit and include a trip day. The rest is the earliest `rest_days` in a row without duty after
  the last trip day that they'd work before then, and some may be rest already. With that rest
  supposed too, they may need another.
- A plan doesn't save someone's days for later in a trip. They're charged each day that they could
  work, even in a stretch too short to travel out and home. So a crew can be refused although it
  could cover the trip by keeping someone back.
- One person may meet several required qualifications at once, and counts once toward the size. They
  count toward a qualification through its last valid day, and another member may cover it after
  that. A lapse that leaves the crew short is listed as a shortage, and not as a replacement.
- In an offer, someone who drops out needs the trip's days home first, and someone who joins late
  needs its days out. A replacement's date is the day on which the one who drops out has to leave.
  A crew that needs that replacement is `incomplete` until they're recorded as a member.

### Bookings
- A member goes on each day that the offer counts on them, and on the `days_out` before and
  `days_home` after each such day. On every other trip day when they're in the crew and have no duty
  of their own, the booking gives them their own rest, even if they're resting already.
- Each of `rests_needed` is recorded as that person's own rest, even if they'll have left the crew.
  One person's new rest days that overlap or touch make one entry, however long.
- Of a booking's entries, only the assignment names the incident.
- In a booking's `shortages`, someone counts on a day if they're on the crew's duty then, and on the
  `days_out` before and `days_home` after it, within the trip, even where those days have passed.
  They may be past the limit.
- Cancelling takes a booking's rests with it, even one that later duty relied on. A dispatcher who
  cancels too late gets 409 `already_worked`.
- `GET /bookings` gets 404 for a `crew_id` that doesn't exist.

### Releases
- A release doesn't judge the crew again. The present `last_day` changes nothing, a later one gets
  409 `not_earlier`, and one before `first_day` gets 400 `days_out_of_order`.
- A day at the incident may become one of travel home, since that's still duty. So a dispatcher only
  gets `already_worked` if the crew would have been home before today.
- The booking's rests stay as they are up to the new `home_on`. A later day of them stays only if,
  by the present records and limits, that person's duty would otherwise be past the limit, or
  further past it. If either of two days could go, but not both, the later one does.
- A rest that stays doesn't move up to the new `home_on`. So even someone who stayed behind may be
  free later than the crew is. If it's left in parts, the first keeps the entry's `id`.

### Requests
- ADMIN_TOKEN works until the setting is changed. A token that's issued for the same account works
  beside it, and outlasts that change.
- `unknown_name` for a query names its first such name. It comes after 401, and after a 403 for the
  caller's role, but before the route looks for its rows or asks who leads the crew.
- Dates are in 2000 to 2099. So a booking that would get home after 2099 gets 400 `home_too_late`,
  though the crew is offered for it.
- An entry that's recorded by hand is at most 366 days, each limit and a proposed or booked
  assignment at most 365, and its travel at most 14 each way.
- A crew type needs at most 200 people and 50 qualifications, and a firefighter holds at most 100.
  A qualification's code is up to 16 capitals, digits and hyphens. A crew may have any number of
  members and entries.
- A `name` or an `incident` is up to 100 characters, and gets 400 if it's only white space, which
  includes zero-width spaces. Any other is kept exactly as it's sent. A saved one that's blank can
  be read, but a PUT of that row has to give it a real name.
