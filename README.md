# Fire Crew Rest Forecast

Wildland firefighters may work only so many days before they need a full rest, and those days follow
them from crew to crew. This HTTP service keeps count for each person, so that it can tell a crew's
leader when the crew must stand down, and tell a dispatcher which crews can take an assignment and
still get home.

The agency sets the duty limits, and the people and qualifications that each type of crew needs.
Leaders record their crews' members, travel, assignments and rest. Dispatchers ask for offers, book
a crew, and may later release it early or cancel.

## Running it
You need an empty database on Postgres 14 or later, in which the service creates its own tables.

    stet release
    export ADMIN_TOKEN=$(openssl rand -hex 16)
    DATABASE_URL=postgres://user@localhost/crews TIME_ZONE=America/Boise out/main &

ADMIN_TOKEN signs in the agency's first account, and has to be at least 16 bytes. TIME_ZONE decides
what "today" is, and is UTC if it's left out. If either is wrong, the program names it and exits
with status 2. It listens on HOST and PORT, or else on 127.0.0.1:8080.

## An example
Run these in the same shell. They're set in a summer that's far ahead, so you'll get the replies
that are shown, though each on one line. The agency's token may do everything, so it plays every
part here.

First the agency allows 14 days of duty between rests of 2 days. It forms an engine crew that needs
two people, one of them an engine boss. Ann and Bo join it on July 7, and Ann has just worked six
days elsewhere. Each POST replies with the id of what it added.

```sh
api() {
  curl -sS -X "$1" "127.0.0.1:${PORT:-8080}$2" -w '\n' -d "$3" \
    -H "Authorization: Bearer $ADMIN_TOKEN" -H 'Content-Type: application/json'
}

api PUT /limits '{"max_duty_days":14,"rest_days":2}'
api POST /crew-types '{"name":"Engine","min_size":2,"required":{"ENGB":1}}'
api POST /accounts '{"name":"Lee","role":"leader"}'
api POST /crews '{"name":"Engine 41","crew_type_id":1,"leader_id":2}'
api POST /firefighters '{"name":"Ann","qualifications":[{"code":"ENGB"}]}'
api POST /firefighters '{"name":"Bo","qualifications":[]}'
api POST /crews/1/memberships '{"firefighter_id":1,"first_day":"2050-07-07"}'
api POST /crews/1/memberships '{"firefighter_id":2,"first_day":"2050-07-07"}'
api POST /crews/1/entries '{"firefighter_id":1,"activity":"assignment","incident":"Ridge Fire",
  "first_day":"2050-07-01","last_day":"2050-07-06"}'
```
```json
{"id":1} {"id":2} {"id":1} {"id":1} {"id":2} {"id":1} {"id":2} {"id":1}
```

How long could the crew work from July 10? Ann has had no full rest, so she has eight days left, and
the crew must stand down on July 18.

```sh
api GET '/crews/1/forecast?from=2050-07-10'
```
```json
{"crew_id":1, "name":"Engine 41", "from":"2050-07-10",
 "complete_days":8, "stand_down_on":"2050-07-18",
 "shortages":[
   {"from":"2050-07-18", "qualification":null, "needed":2, "available":1},
   {"from":"2050-07-18", "qualification":"ENGB", "needed":1, "available":0}],
 "replacements":[
   {"needed_on":"2050-07-18", "firefighter_id":1, "name":"Ann", "reason":"at_limit",
    "is_essential":true},
   {"needed_on":"2050-07-24", "firefighter_id":2, "name":"Bo", "reason":"at_limit",
    "is_essential":true}]}
```

A dispatcher needs a crew at a fire from July 11 to 16, with a day's travel each way. That makes
eight days, so the crew is offered. With a second day to get home, it would be listed as unable.

```sh
api POST /offers '{"first_day":"2050-07-11","last_day":"2050-07-16",
  "travel":{"days_out":1,"days_home":1}}'
```
```json
{"offered":[
   {"crew_id":1, "name":"Engine 41", "leaves_on":"2050-07-10", "home_on":"2050-07-17",
    "stand_down_on":"2050-07-18", "replacements":[], "rests_needed":[]}],
 "unable":[]}
```

The dispatcher books it. Then the fire is contained early, so they release the crew on July 13. That
reply shows the booking as it now stands, with no warnings.

```sh
api POST /bookings '{"crew_id":1,"incident":"Pine Fire","first_day":"2050-07-11",
  "last_day":"2050-07-16","travel":{"days_out":1,"days_home":1}}'
api PATCH /bookings/1 '{"last_day":"2050-07-13"}'
```
```json
{"id":1, "crew_id":1, "name":"Engine 41", "leaves_on":"2050-07-10", "home_on":"2050-07-17",
 "stand_down_on":"2050-07-18", "replacements":[], "rests_needed":[]}

{"id":1, "crew_id":1, "incident":"Pine Fire", "first_day":"2050-07-11", "last_day":"2050-07-13",
 "travel":{"days_out":1, "days_home":1}, "leaves_on":"2050-07-10", "home_on":"2050-07-14",
 "over_limit":[], "shortages":[], "committed_on":null}
```

## Routes
Every route but `GET /healthz` needs `Authorization: Bearer TOKEN`. "Anyone" means anyone who is
signed in, and the agency may call every route. A range of dates includes both of its ends, and a
`?` marks an optional field. A list is `{items, next}`, and takes `after` and `limit`. A write may
have an `Idempotency-Key`. A name in a query or a body that the route doesn't take gets 400
`unknown_name`, with that name as its `field`.

| Route | Who | Body or query |
|-|-|-|
| `GET`, `POST /accounts` | agency | `name`, and a `role` of `leader`, `dispatcher` or `agency` |
| `POST /accounts/:id/token` | agency | Returns a new token, and ends the last one |
| `PUT /limits` | agency | `max_duty_days` between full rests, and `rest_days` in a row that make one |
| `POST /crew-types`, `PUT /crew-types/:id` | agency | `name`, `min_size`, `required: {CODE: count}` |
| `POST /firefighters`, `PUT /firefighters/:id` | agency | `name`, `qualifications: [{code, valid_through?}]` |
| `POST /crews`, `PUT /crews/:id` | agency | `name`, `crew_type_id`, `leader_id` |
| `POST /crews/:id/memberships` | its leader | `firefighter_id`, `first_day`, `last_day?` |
| `POST /crews/:id/entries` | its leader | An `activity` of `travel`, `assignment` or `rest`, `first_day`, `last_day`, `incident` (an assignment needs one), and `firefighter_id?` if it's not for the whole crew |
| `PATCH`, `DELETE /crews/:id/memberships/:id` and `/crews/:id/entries/:id` | its leader | A PATCH sets `last_day`. A null reopens a membership. NOTES.md says when a leader is refused |
| `GET /limits`, `/crew-types`, `/firefighters`, `/firefighters/:id`, `/crews`, `/crews/:id/entries`, `/crews/:id/memberships` | anyone | Memberships take `on?` |
| `GET /firefighters/:id/duty` | anyone | `through?`, which is today by default |
| `GET /forecasts`, `/crews/:id/forecast` | anyone | `from?`, which is today by default |
| `POST /offers` | dispatcher | `first_day` and `last_day` at the incident, `travel: {days_out, days_home}`, `travel_by_crew?: [{crew_id, days_out, days_home}]`, `crew_type_id?` |
| `POST /bookings` | dispatcher | `crew_id`, `incident`, and `first_day`, `last_day` and `travel` as for offers |
| `GET /bookings`, `/bookings/:id` | anyone | The list takes `crew_id?`, and `from?` to leave out those that are home before it |
| `PATCH /bookings/:id` | dispatcher | An earlier `last_day`, which releases the crew. Only the agency may take away a day that's been worked |
| `DELETE /bookings/:id` | dispatcher | Removes it and its entries. From the day that it leaves, only the agency may |

## What the answers mean
Someone's **count** is their days of duty since their last full rest. Their **later duty** is what's
already recorded for them, by hand or by a booking, apart from the crew's work that's being planned.
A crew is **complete** on a day when it has the people and the valid qualifications that its type
needs. NOTES.md has the finer rules.

A **forecast** supposes that the crew works every day from `from` on, apart from planned rest. Its
`stand_down_on` is the first day on which the crew isn't complete, so any trip home has to end
before then. It's null if the crew lasts for all of the 366 days that a forecast looks at.

**Offers** are in `offered`, with those that need the fewest replacements first. Each has the
`stand_down_on` of a forecast from the day that the crew leaves. Every other crew is in `unable`,
with the first `reason` that applies: it's `too_late` to leave, `committed` to other duty, or
`incomplete` on some day of the trip. An offer reserves nothing.

Forecasts, offers and incomplete crews list **replacements**, earliest first. Each says who drops
out, and the day that another is `needed_on`. They're essential if the crew is then short of
something that they'd count toward. The `reason` is `at_limit`, `resting`, `on_other_duty`,
`not_in_crew`, or `booked_later` if their days are kept back for later duty of either kind.
Forecasts and incomplete crews also list **shortages**, earliest first. Each gives the first day on
which the crew is short of a qualification, or of people if `qualification` is null.

An offer's **`rests_needed`** are the rests that it relies on, so that the trip takes nobody past
the limit on their later duty. Each has `firefighter_id`, `name`, `first_day`, `last_day`, and
`over_limit_on`, the day that they'd pass it otherwise. They're in order of `first_day` and then
`firefighter_id`.

A **booking** judges the crew as an offer does. It gets 409 with the crew's `reason` as its code, or
201 with an `id` and the offer's fields. The crew's log gains the trip, a rest for whoever stays
behind, and the `rests_needed`. Those entries show a `booking_id`, and can't be changed one by one.

A booking is read back with three **warnings**, which follow the present records, for just its trip
days from today on. `over_limit` has each member's first day of duty with the crew on which they're
past the limit, in order of `over_limit_on` and then `firefighter_id`. `shortages` are as above, but
go by what's recorded. `committed_on` is the first day on which the log has other travel or another
assignment for the whole crew, at any incident, or else null.

A **release** ends the assignment on the new `last_day`, and the travel home follows it. The
booking's rests after the new `home_on` go, apart from any days that someone still needs so as not
to pass the limit on later duty.

## What's proved, and what's only tested
### Proved
These hold for any limits, and for the records as they were read when the answer was worked out. A
later change can still take someone past the limit, as when a booking is cancelled and its rests go.
`stet prove --list-claims` prints the exact claims.

A leader can rely on these:
- Each day of travel or assignment adds one to a count, whichever crew or fire it was for, unless
  that person's own rest excuses them from their crew's duty. Only a full, unbroken rest lowers a
  count, and it's the count that their whole history would give.
- A booking never hides duty that was recorded by hand.
- A forecast's stand-down day is exactly the first on which the crew isn't complete. Its lists have
  every replacement and shortage, and no others.
- Nobody is counted on for a day that takes them past the limit, supposing that they work each
  earlier day that they can. Just enough days are kept back for their later duty up to their next
  full rest, provided that they rest on every day that's free of it.

A dispatcher can rely on these:
- A crew is offered exactly if it can leave today or later, has no other duty during the trip, and
  is complete from leaving to getting home. Whoever it counts on can get home within the limit.
- If someone works each trip day that they can and takes the offer's rests, their later duty is
  within the limit, or no further past it than without the trip. Each of those rests is needed, and
  is the earliest that fits. A rest that only another crew gave them isn't counted as one on a trip
  day when they're in this crew.
- The entries that a booking works out send whoever the offer counted on, and keep everyone within
  the limit while they're on the trip. They take away no duty, and leave other duty within the
  limit, or no further past it than before. This supposes that the person had no duty with the crew
  on the trip's days already.
- A booking's three warnings have all that's described above, and nothing else.
- The rests that a release works out leave everyone's duty within the limit, or no further past it
  than before. It adds no rest, and after the crew is home it keeps no day of rest that could go.

### Checked on every write
The database refuses two crews for one person on one day, two bookings for one crew on one day, and
the removal of a booking without its entries. No PATCH or DELETE of an entry can reach a booking's.

A leader's change or a dispatcher's release is refused if it would take away a worked day. Comparing
the days before and after is proved. Choosing whose days to compare, and refusing, are only tested.

### Only tested
- Reading from the database is only tested. The proofs suppose that it gives the right people, crew
  types and crews' duty, and all of each person's days, with whether each was recorded by hand. For
  `committed_on` and for a release, it has to keep the booking's own entries apart from the others.
- So is putting a reply together, which includes the order of offers, a replacement's `reason`, and
  that nothing is listed twice.
- So are who may call what, and the other refusals, such as that of booking a crew that's unable.
- So is saving a booking, a release or a cancellation, all or nothing, even with many dispatchers at
  once. That a whole crew's new booking has no warnings is only tested too, as is which days of rest
  a release keeps when several would do.

`stet test` compares the server with a slow, plain model in src/model/rules.tests, on random seasons
of edits, bookings and releases. It also books, releases and cancels while the network and the
server fail. With `--scripts`, it runs the example above, and puts the built program under load. A
search of 500 crews, with 10,000 firefighters and three seasons of records, takes under a second, or
about three for the longest trip.
