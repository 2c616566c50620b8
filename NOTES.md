# Notes

## What must always hold
1. My duty days follow me. Changing crews or fires never takes away a day that I've worked.
2. Only a full rest period, with no break in it, resets my count.
3. A day on which I travel is one whole duty day, whatever else I do on it.
4. No forecast or offer counts on me for a day past my limit, and an offer leaves me the days to get
   home.
5. A crew is offered only if it's free, and has enough qualified people on every day from leaving to
   getting home.
6. I'm never in two crews on the same day, and requests that clash over me each get their answer
   without stalling.
7. Only my crew's leader or the agency records my days, apart from a dispatcher's booking. Only the
   agency sets limits and qualifications.
8. A leader can't delete my last membership and leave behind what they recorded for me, unless the
   agency has deleted the earlier membership that it was recorded in. Nor can they delete my entries
   if I have no membership in their crew.
9. If I work an offered trip as planned and take the rests that it lists, that trip never takes me
   past the limit on duty that's already booked.
10. An offer lists a rest for me only if I'd pass the limit without one.
11. Making a booking never takes me past the limit, or further past it, on its trip or on duty
    that's already recorded. A new booking has no warnings.
12. A crew never has two bookings on one day. This and rule 11 hold however many dispatchers book at
    once.
13. A booking's entries are all in the log, or none is. A refused request changes nothing.
14. A booking's dates and its entries always agree, however many dispatchers release, cancel or book
    at once.
15. A release changes no entry but that booking's, and a refused one changes nothing.
16. A booking's rest never hides a day of duty that my leader or the agency recorded for my crew.
17. A booking warns whenever its whole crew has other duty on a trip day from today on.

## Other rules
- A day with nothing recorded adds no duty, but it isn't rest either, and it breaks a rest period.
  So a leader has to record a rest even between seasons.
- There's one pair of limits for everybody, and a change to it applies to past days too.
- An entry for a whole crew applies to whoever is a member on each of its days, even if the
  membership is recorded later. Someone's own entry stays with them after they leave.
- Where entries share a day, duty wins over rest. The exception is someone's own rest, which excuses
  them from the duty of the crew that recorded it. A booking's rest excuses them only from a
  booking's duty, so duty that's recorded by hand for the whole crew wins over it, on any day.
- A leader says who really stayed behind by recording that person's own rest.
- On a day of their own travel or assignment, someone is away and doesn't count toward their crew.
- Duty past a limit can be recorded, and `days_left` is then negative.
- A leader records someone's own days only within one membership in that crew. The agency can record
  any, such as days before they joined.
- A leader's change that would take away duty on today or an earlier day gets 409 `already_worked`.
  Only the agency corrects such a day. So only the agency may say afterward that someone stayed
  behind on a day that has begun and counts as their duty, even if a booking had rested them.
- A leader may backdate a membership, and a rest on days with no duty, since paperwork comes late.
- A leader's DELETE of a membership gets 409 `has_entries` while that crew's log has the person's
  own entry on any day from its first day on, apart from days in their other memberships there.
  `already_worked` comes first. The agency may delete it, and the entries then stay. Entries from
  before its first day don't stop it, since the log doesn't say who recorded them.
- A leader's DELETE of someone's own entry gets 409 `not_a_member` if that person has no membership
  in the crew, past, present or planned. `already_worked` comes first. The agency may delete it.
  A membership that's only just been added counts, so a leader can add a stranger for one free day,
  delete her entry from that crew's log, and delete the membership again.
- There's no cap on the entries or memberships that a leader records, or on a crew's members.
- Until the agency sets limits, counts, forecasts, offers and new bookings get 409 `limits_not_set`.
- Planned entries count as if they'll happen, so a planned full rest resets a count for later days.
- In a forecast or an offer, a member isn't counted on during a rest that only another crew gave
  them. Those days count as duty, which they'd be once this crew's work was recorded. For the rest
  to reset their count, their present leader has to record it too.
- Nobody is counted on for a day that would push their later, booked duty past the limit, unless
  enough days are free for a full rest in between. The crew is offered before that rest is recorded.
- An offer's `rests_needed` supposes that each member works every trip day that they can, and that
  their other days are as recorded. On a trip day when they're in the crew, a rest that only another
  crew gave them is taken as unrecorded. `over_limit_on` is the first day of recorded duty on which
  their count would be past the limit and include a trip day. The rest is the earliest `rest_days`
  in a row without duty after the last trip day that they'd work before then, and some may be rest
  already. With that rest supposed too, they may need another.
- A crew's assignment is duty for every member, even on days that its offer didn't count on them. A
  booking excuses them from those days. A leader who records the trip by hand has to do so too, even
  on days of a booking's rest, or their count will be higher than the offer supposed.
- A plan doesn't save someone's days for later in a trip. They're charged each day that they could
  work, even in a stretch too short to travel out and home. So a crew can be refused although it
  could cover the trip by keeping someone back.
- One person may meet several required qualifications at once, and counts once toward the size.
- A crew's qualifications have to last until it's home, but each person's needn't. Someone counts
  toward one through its last valid day, and another member may cover it after that. A lapse that
  leaves the crew short is listed as a shortage, and not as a replacement.
- A crew that can only finish with a replacement is offered once that person is recorded as a
  member. Until then it's listed apart, with the dates and what it would lack.
- In an offer, someone who drops out needs the trip's days home first, and someone who joins late
  needs its days out. A replacement's date is the day on which the one who drops out has to leave.
- A forecast looks 366 days ahead. If the crew lasts that long, `stand_down_on` is null.
- An offer's `stand_down_on` is a forecast's, so a crew that's kept longer has to be home before it.
- An offer books nothing, so two dispatchers can be offered the same crew until one of them books it
  or its leader records the assignment.
- On a booked trip, a member goes on each day that the offer counts on them, and on the `days_out`
  before and `days_home` after each such day. On every other trip day when they're in the crew and
  have no duty of their own, the booking gives them their own rest, even if they're resting already.
- A booking records each of `rests_needed` as that person's own rest, even if they'll have left the
  crew. One person's new rest days that overlap or touch make one entry, however long. So someone
  who stays behind for the longest trip gets a single rest of 393 days.
- In offers and forecasts, a booking's rest holds someone on each day when no duty wins over it,
  even once they've fully rested or moved to another crew.
- A booking that would get home after 2099 gets 400 `home_too_late`, though the crew is offered for
  it, since no entry may have such a date.
- A booking's entries count for `has_entries`, as any others do. A PATCH or DELETE of one gets 409
  `part_of_booking`, even from the agency, ahead of any other 409. Only its assignment names the
  incident.
- A booking doesn't stop any other entry or membership from being recorded. Its warnings show the
  harm, for its trip days from today on.
- In a booking's `shortages`, someone counts on a day if they're on the crew's duty then, and on the
  `days_out` before and `days_home` after it, within the trip, even where those days have passed.
  They may be past the limit.
- Cancelling a booking removes its entries and nothing else, even a rest that a later booking relied
  on. A dispatcher gets 409 `already_worked` from the day that it leaves, but the agency may cancel.
- A release moves a booking's `last_day` earlier, and its travel home with it, without judging the
  crew again. The present `last_day` changes nothing, a later one gets 409 `not_earlier`, and one
  before `first_day` gets 400 `days_out_of_order`.
- A dispatcher's release gets 409 `already_worked` if it would take away someone's duty on today or
  an earlier day, which only happens if the crew would have been home before today. The agency may
  make it. A day at the incident may become one of travel home, since that's still duty.
- A release leaves the booking's rests as they are up to the new `home_on`, and adds none. A later
  day of them stays only if that person's recorded duty would otherwise be past the limit, or
  further past it. That goes by the present records and limits. If either of two days could go, but
  not both, the later one does.
- A release keeps such a rest even for someone who stayed behind, so they may be free later than the
  crew is. The rest stays on its days, and doesn't move up to the new `home_on`.
- `unknown_name` for a query names its first such name. It comes after 401, and after a 403 for the
  caller's role, but before the route looks for its rows or asks who leads the crew.
- `GET /bookings` gets 404 for a `crew_id` that doesn't exist.
- ADMIN_TOKEN works until the setting is changed. A token that's issued for the same account works
  beside it, and outlasts that change.
- Everyone who is signed in can read every crew's and firefighter's records.
- Dates are in 2000 to 2099. An entry that's recorded by hand is at most 366 days, each limit and a
  proposed or booked assignment at most 365, and its travel at most 14 each way.
- A `name` or an `incident` gets 400 if it's only white space, which includes zero-width spaces. Any
  other is kept exactly as it's sent. A blank one that's already saved is still read, but a PUT of
  that row has to give it a real name.
- A crew type needs at most 200 people and 50 qualifications, and a firefighter holds at most 100.
  A qualification's code is up to 16 capitals, digits and hyphens.
