# Fire Crew Rest Forecast

An HTTP service on Postgres that follows each firefighter's duty across crews and incidents, to
predict when a whole crew must stand down. The agency sets duty limits and required qualifications,
crew leaders record memberships, travel, assignments and rest, and dispatchers ask which crews can
cover an assignment and get home, and book one. NOTES.md has the open questions and the finer rules.

## Running it
`stet release` builds it as out/main. It needs Postgres 14 or later, and creates its own tables.

    export ADMIN_TOKEN=$(openssl rand -hex 16)
    DATABASE_URL=postgres://user@localhost/crews TIME_ZONE=America/Boise out/main

ADMIN_TOKEN signs in the agency's first account. TIME_ZONE decides what "today" is, and is UTC if
it's left out. It listens on HOST and PORT, or 127.0.0.1:8080.

## An example
On an empty database, in a shell that has ADMIN_TOKEN and GNU date:

```sh
api() { curl -sS "127.0.0.1:${PORT:-8080}$2" -X "$1" -H "Authorization: Bearer $ADMIN_TOKEN" ${3:+--json "$3"}; echo; }
day() { date -d "$1 days" +'"%F"'; }

api PUT /limits '{"max_duty_days":14,"rest_days":2}'
api POST /crew-types '{"name":"Engine","min_size":2,"required":{"ENGB":1}}'
api POST /accounts '{"name":"Lee","role":"leader"}'
api POST /crews '{"name":"Engine 41","crew_type_id":1,"leader_id":2}'
api POST /firefighters '{"name":"Ann","qualifications":[{"code":"ENGB"}]}'
api POST /firefighters '{"name":"Bo","qualifications":[]}'
api POST /crews/1/memberships '{"firefighter_id":1,"first_day":'$(day -2)'}'
api POST /crews/1/memberships '{"firefighter_id":2,"first_day":'$(day -2)'}'

# Ann worked six days elsewhere before she joined, so the crew has eight left.
api POST /crews/1/entries '{"firefighter_id":1,"activity":"assignment","incident":"Ridge Fire",
  "first_day":'$(day -8)',"last_day":'$(day -3)'}'
api GET /crews/1/forecast

# Six days at a fire and a day each way fit. A second day to get home doesn't.
api POST /offers '{"first_day":'$(day 2)',"last_day":'$(day 7)',"travel":{"days_out":1,"days_home":1}}'
api POST /offers '{"first_day":'$(day 2)',"last_day":'$(day 7)',"travel":{"days_out":1,"days_home":2}}'

# Book the trip that fits, and see that nothing is wrong with it.
api POST /bookings '{"crew_id":1,"incident":"Pine Fire","first_day":'$(day 2)',"last_day":'$(day 7)',
  "travel":{"days_out":1,"days_home":1}}'
api GET /bookings/1

# The fire is contained early, so the crew is home on day 5.
api PATCH /bookings/1 '{"last_day":'$(day 4)'}'
```

## Routes
Each takes `Authorization: Bearer TOKEN`, apart from `GET /healthz`. The agency may call them all.
Dates look like 2027-07-04, and a range includes both of its ends. A `?` marks an optional field. A
list is `{items, next}`, and takes `after` and `limit`. A write may have an `Idempotency-Key`.
A name in a query or a body that the route doesn't take gets 400 `unknown_name`, with it as `field`.

| Route | Who | Body or query |
|-|-|-|
| `GET`, `POST /accounts` | agency | `name`, and a `role` of `leader`, `dispatcher` or `agency` |
| `POST /accounts/:id/token` | agency | Returns a new token, and ends the last one |
| `PUT /limits` | agency | `max_duty_days` between full rests, and `rest_days` in a row that make one |
| `POST /crew-types`, `PUT /crew-types/:id` | agency | `name`, `min_size`, `required: {CODE: count}` |
| `POST /firefighters`, `PUT /firefighters/:id` | agency | `name`, `qualifications: [{code, valid_through?}]` |
| `POST /crews`, `PUT /crews/:id` | agency | `name`, `crew_type_id`, `leader_id` |
| `POST /crews/:id/memberships` | its leader | `firefighter_id`, `first_day`, `last_day?` |
| `POST /crews/:id/entries` | its leader | An `activity` of `travel`, `assignment` or `rest`, `first_day`, `last_day`, `incident` (an assignment needs one), and `firefighter_id?` if it's not for the whole crew |
| `PATCH`, `DELETE /crews/:id/memberships/:id` and `/crews/:id/entries/:id` | its leader | A PATCH sets `last_day`. A null reopens a membership. NOTES.md says when a leader is refused |
| `GET /limits`, `/crew-types`, `/firefighters`, `/firefighters/:id`, `/crews`, `/crews/:id/entries`, `/crews/:id/memberships` | anyone | Memberships take `on?` |
| `GET /firefighters/:id/duty` | anyone | `through?`, which is today by default |
| `GET /forecasts`, `/crews/:id/forecast` | anyone | `from?`, which is today by default |
| `POST /offers` | dispatcher | `first_day` and `last_day` at the incident, `travel: {days_out, days_home}`, `travel_by_crew?: [{crew_id, days_out, days_home}]`, `crew_type_id?` |
| `POST /bookings` | dispatcher | `crew_id`, `incident`, and `first_day`, `last_day` and `travel` as for offers |
| `GET /bookings`, `/bookings/:id` | anyone | The list takes `crew_id?`, and `from?` to leave out those that are home before it |
| `PATCH /bookings/:id` | dispatcher | An earlier `last_day`, which releases the crew. Only the agency may take away a day that's been worked |
| `DELETE /bookings/:id` | dispatcher | Removes it and its entries. From the day that it leaves, only the agency may |

A **forecast** supposes that the crew works every day from `from` on, apart from planned rest. It has
`complete_days`, and `stand_down_on`, the first day on which the crew isn't complete. Any trip home
has to end before that day.

**Offers** are in `offered`, with those that need the fewest replacements first. Every other crew is
in `unable`, with a `reason`: `too_late` to leave, `committed` to other duty, or `incomplete`.

An offer's **`rests_needed`** are the rests that it relies on, so that the trip doesn't take anyone
past the limit on duty that's already booked. Each has `firefighter_id`, `name`, `first_day`,
`last_day`, and `over_limit_on`, the day that they'd pass it otherwise. They're in order of
`first_day` and then `firefighter_id`, and booking the crew records them.

A **booking** judges the crew as an offer does. It gets 409 with the crew's `reason` as its code, or
201 with `id` and the offer's fields. The crew's log gains the trip, a rest for whoever stays
behind, and the `rests_needed`. Those entries show a `booking_id`, and can't be changed one by one.
If the crew is kept working, duty that's recorded by hand for all of it wins over those rests.

A booking is read back with what was posted, `leaves_on`, `home_on` and three **warnings**, which
follow the present records for its trip days from today on. `over_limit` has `firefighter_id`,
`name` and `over_limit_on`, for each member's first day of duty with the crew on which they're past
the limit. `shortages` are as below, but from what's recorded. `committed_on` is the first day on
which the log has other travel or another assignment for the whole crew, at any incident, or null.

A **release** ends the assignment on the new `last_day`, and the travel home follows it. The reply
is the booking as it's now read back. Its rests after the new `home_on` go, apart from any days that
someone still needs so as not to pass the limit on later duty.

Forecasts and offers list **replacements**: who drops out, the day that one is `needed_on`, whether
they're essential, and a `reason`, which is `at_limit`, `resting`, `on_other_duty`, `not_in_crew` or
`booked_later`. A forecast and an incomplete crew also have **shortages**: the first day on which
the crew is short of each qualification, or of people if `qualification` is null.

## What's proved, and what's tested
### Proved
These hold for any limits, and for the records as they are when the answer is worked out. A later
change can still take someone past the limit, as when a booking is cancelled and its rests go.

Someone's *count* is their days of duty since their last full rest. Their *later duty* is what's
already recorded for them, by hand or by a booking, apart from the crew's work that's being planned.

**Counts**
- A day of travel or assignment is one day of duty, whichever crew or fire it was for. The exception
  is that someone's own rest, in their crew's log, excuses them from that crew's duty. A booking's
  rest excuses them only from a booking's duty.
- A day that's duty by what was recorded by hand is still duty, whatever bookings add.
- A count rises by one with each day of duty, and falls only when a full, unbroken rest is complete.
- The server reads back to a full rest, or to before any record. Whatever it left unread, the count
  is the one that the whole history would give.

**The days that one person can work,** in an offer or a forecast
- They can work a day exactly if they're in the crew, aren't resting or on duty of their own, and
  their count has room for that day and their later duty. That supposes that they work each earlier
  day that they can. A rest that only another crew gave them, while they're in this one, counts as
  duty.
- That leaves enough room. If they rest on every day that's free of later duty, it doesn't take them
  past the limit before their next full rest. And if it would never take them past the limit, they
  aren't held back for it.
- A day that's counted as rest is still a rest once the crew's duty is recorded, unless that duty
  falls on a rest of the whole crew, or is recorded by hand and falls on a booking's rest.
- Someone who is free throughout, with no duty afterward, can work a whole trip exactly if its days
  and their count so far fit within the limit.

**Offers and forecasts,** from a crew's needs and its people's records
- A crew is offered exactly if it can leave today or later, has no other duty during the trip, and
  has enough people and valid qualifications on every day from leaving to getting home. Any other
  crew's `reason` is the first of those three conditions that it fails.
- An offer has the days of leaving and getting home, and the stand-down day of a forecast from the
  day of leaving.
- An offer counts on someone for a day only if they can also work the days to travel out and home.
  So from that day until they're home, they're within the limit by their whole history. A forecast
  leaves no days for travel.
- Someone counts toward a qualification only on the days that it's valid.
- A forecast's stand-down day is exactly the first on which the crew lacks people or qualifications,
  looking 366 days ahead.
- The replacements have each day on which someone drops out, with whether they're essential, and
  nothing else, earliest first. In an offer, one who drops out partway has the days to get home, and
  couldn't have left a day later.
- The shortages have the first day on which each need isn't met, with how many there are then, and
  nothing else, earliest first. An incomplete crew always has one.
- A crew's needs are the size and qualifications of the type that has its `crew_type_id`, among the
  types that the database returned, and nothing else.

**The rests that an offer lists,** supposing that someone works each trip day that they can. Their
other days are as recorded, except that on a trip day when they're in this crew, a rest that only
another crew gave them doesn't count.
- With those rests, their later duty is within the limit, or no further past it than if they hadn't
  worked those trip days.
- Each rest is needed. With only the rests before it, `over_limit_on` is the first day of later duty
  on which their count is past the limit and includes a trip day.
- Each ends before `over_limit_on`. It's the earliest full rest that fits after the last trip day
  that they work before then.
- The offer has every member's rests and no others, in order of `first_day` and `firefighter_id`.

**The entries that a booking works out,** and one person's records once those are added
- The crew's duty is on each day from leaving to getting home, and no other. Someone's rests are on
  just the days that they stay behind or that the offer lists, and no two overlap or touch.
- On every day of duty from the trip's first on, their count is within the limit, or no further past
  it than before. On their duty with the crew during the trip, it's within the limit. That
  supposes that they had no duty with the crew on the trip's days that was recorded by hand.
- Whoever the offer counted on for a day is on the crew's duty then, and for their way out and home.
- No day of duty that they had is taken away, provided that the crew had none for them on the trip's
  days.

**A booking's warnings,** from a crew's needs, its other duty and its people's records
- `over_limit` has each member's first trip day from today on when they're on the crew's duty and
  past the limit, and nothing else, in order of that day and `firefighter_id`.
- The shortages have the first trip day from today on when each need isn't met, with how many there
  are then, and nothing else, earliest first. Someone counts if they're in the crew, and neither
  resting nor away, on that day and for their way out and home.
- `committed_on` is the first trip day from today on that has any of that other duty, and is null
  just when there's no such day.

**The rests that a release works out,** from one person's records and their rests in the booking
- Those stay as they are up to the new `home_on`, and no day of rest is added.
- With the shorter trip and the rests that are left, their count on every day of duty is within the
  limit, or no further past it than before the release.
- No later day of those rests could go as well. Without it, some duty of theirs would be past the
  limit, and further past it than if all of the rests had stayed.

### Checked on every write
- The database refuses two crews for one person on one day, two bookings for one crew on one day,
  and the removal of a booking without its entries. No PATCH or DELETE of an entry can reach a
  booking's.
- A leader's change to entries or memberships, or a dispatcher's release, is refused if it would
  take away a worked day. The comparison of the days before and after is proved. package.stet lets
  only that check's module use the functions that give those tables to write. A leader's write can
  reach only the rows of the person, or the crew, and the days that it names for checking, and a
  release only its booking's entries. Choosing the people and days to compare, and refusing when the
  comparison fails, are only tested.

### Only tested
- Reading the records. The proofs suppose that this gives the right people, crew types and
  crews' duty, and all of each person's recorded days from the one that it's asked for. It merges
  like entries, and cuts a crew's to each membership. It has to say which were recorded by
  hand, and for a release, to keep the booking's entries apart from the others.
- Gathering counts, forecasts and offers into a reply, the order of offers, a replacement's
  `reason`, and that no replacement, shortage or rest is listed twice.
- Who may call what, and refusing a leader's DELETE with `has_entries` or `not_a_member`.
- Refusing a query's unknown names, which is tried on every route.
- That a booking is refused just when its crew is unable, works out its entries for the trip that
  was offered, and saves them all or none, even when dispatchers book at once. That a new booking
  has no warnings follows from what's proved of each person, but for the whole crew it's only
  tested.
- That a release moves the booking's dates and its trip's entries together, and saves the rests that
  were worked out, all or none, even when dispatchers release, cancel and book at once. Its other
  refusals, and which days of rest stay when several would do, are only tested too.
- Cancelling a booking, and listing bookings, each with its own warnings. For `committed_on`, that
  includes finding the whole crew's duty, and leaving out the booking's own.

The tests compare whole forecasts and offers with a plain model, on random seasons with five pairs
of limits, lapsing qualifications and each crew's own travel. Leaders also make random edits as days
go by, dispatchers book, release and cancel, and days are recorded by hand on top of bookings'
rests. Each has to be accepted or refused as the model says, and leave its log and warnings. Other
tests record offered trips and their rests, and read the counts back, or book, release and cancel
while the network and the server fail. A script runs the built program with 500 crews, 10,000
firefighters and three seasons of records. A search of all of those crews takes under a second, or
about three for the longest trip. More scripts run it with 100,000 overlapping entries in one crew's
log, with 25 crews of the largest type, with 18,000 rests in one offer, booking or release, and with
32 dispatchers at once. Another has up to 16 requests clash over a firefighter or a name, and
expects every answer within a second.
