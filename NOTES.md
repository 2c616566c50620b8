# Notes

## Open questions
The spec leaves these open. Each has the answer that the program gives today.

1. **Is a day with nothing recorded a day of rest?** No. It adds no duty, but it isn't rest either,
   and it breaks a rest period. A forgotten entry then can't pass for a rest. The cost is that a
   leader has to record a rest even between seasons.
2. **May one person meet two required qualifications at once?** Yes. A crew boss who is also an EMT
   counts for both, and once toward the crew's size. If they're separate posts, this offers too much.
3. **Is a crew offered if it can only finish with a replacement?** Only once that replacement is
   recorded as a member. Until then it's listed apart, with the dates and what it would lack.
4. **Who may correct a day that was recorded as worked?** Only the agency, once that day has begun.
5. **Do the limits differ by person, crew or season?** No. There's one pair for everybody, and a
   change to it applies to past days too.

## What must always hold
1. My duty days follow me. Changing crews or fires never takes away a day that I've worked.
2. Only a full rest period, with no break in it, resets my count.
3. A day on which I travel is one whole duty day, whatever else I do on it.
4. No forecast or offer counts on me for a day past my limit, and an offer leaves me the days to get
   home.
5. A crew is offered only if it's free, and has enough qualified people on every day from leaving to
   getting home.
6. I'm never in two crews on the same day.
7. Only my crew's leader or the agency records my days, and only the agency sets limits and
   qualifications.
