# Fire Crew Rest Forecast

An HTTP service on Postgres that follows each firefighter's duty across crews and incidents, to
predict when a whole crew must stand down. The agency sets duty limits and required qualifications,
crew leaders record memberships, travel, assignments and rest, and dispatchers ask which crews can
cover an assignment and get home. NOTES.md has the open questions and the finer rules.

## Running it
`stet release` builds it as out/main. It needs Postgres 14 or later, and creates its own tables.

    export ADMIN_TOKEN=$(openssl rand -hex 16)
    DATABASE_URL=postgres://user@localhost/crews TIME_ZONE=America/Boise out/main

ADMIN_TOKEN signs in the agency's first account. TIME_ZONE decides what "today" is, and is UTC if
it's left out. It listens on HOST and PORT, or 127.0.0.1:8080.

## An example
On an empty database, in a shell that has ADMIN_TOKEN and GNU date:

```sh
api() { curl -sS "127.0.0.1:${PORT:-8080}$2" -X "$1" -H "Authorization: Bearer $ADMIN_TOKEN" ${3:+--json "$3"}; echo; }
day() { date -d "$1 days" +'"%F"'; }

api PUT /limits '{"max_duty_days":14,"rest_days":2}'
api POST /crew-types '{"name":"Engine","min_size":2,"required":{"ENGB":1}}'
api POST /accounts '{"name":"Lee","role":"leader"}'
api POST /crews '{"name":"Engine 41","crew_type_id":1,"leader_id":2}'
api POST /firefighters '{"name":"Ann","qualifications":[{"code":"ENGB"}]}'
api POST /firefighters '{"name":"Bo","qualifications":[]}'
api POST /crews/1/memberships '{"firefighter_id":1,"first_day":'$(day -2)'}'
api POST /crews/1/memberships '{"firefighter_id":2,"first_day":'$(day -2)'}'

# Ann worked six days elsewhere before she joined, so the crew has eight left.
api POST /crews/1/entries '{"firefighter_id":1,"activity":"assignment","incident":"Ridge Fire",
  "first_day":'$(day -8)',"last_day":'$(day -3)'}'
api GET /crews/1/forecast

# Six days at a fire and a day each way fit. A second day to get home doesn't.
api POST /offers '{"first_day":'$(day 2)',"last_day":'$(day 7)',"travel":{"days_out":1,"days_home":1}}'
api POST /offers '{"first_day":'$(day 2)',"last_day":'$(day 7)',"travel":{"days_out":1,"days_home":2}}'
```

## Routes
Each takes `Authorization: Bearer TOKEN`, apart from `GET /healthz`. The agency may call them all.
Dates look like 2027-07-04, and a range includes both of its ends. A `?` marks an optional field. A
list is `{items, next}`, and takes `after` and `limit`. A write may have an `Idempotency-Key`.

| Route | Who | Body or query |
|-|-|-|
| `GET`, `POST /accounts` | agency | `name`, and a `role` of `leader`, `dispatcher` or `agency` |
| `POST /accounts/:id/token` | agency | Returns a new token, and ends the last one |
| `PUT /limits` | agency | `max_duty_days` between full rests, and `rest_days` in a row that make one |
| `POST /crew-types`, `PUT /crew-types/:id` | agency | `name`, `min_size`, `required: {CODE: count}` |
| `POST /firefighters`, `PUT /firefighters/:id` | agency | `name`, `qualifications: [{code, valid_through?}]` |
| `POST /crews`, `PUT /crews/:id` | agency | `name`, `crew_type_id`, `leader_id` |
| `POST /crews/:id/memberships` | its leader | `firefighter_id`, `first_day`, `last_day?` |
| `POST /crews/:id/entries` | its leader | An `activity` of `travel`, `assignment` or `rest`, `first_day`, `last_day`, `incident` (an assignment needs one), and `firefighter_id?` if it's not for the whole crew |
| `PATCH`, `DELETE /crews/:id/memberships/:id` and `/crews/:id/entries/:id` | its leader | A PATCH sets `last_day`. A null reopens a membership |
| `GET /limits`, `/crew-types`, `/firefighters`, `/firefighters/:id`, `/crews`, `/crews/:id/entries`, `/crews/:id/memberships` | anyone | Memberships take `on?` |
| `GET /firefighters/:id/duty` | anyone | `through?`, which is today by default |
| `GET /forecasts`, `/crews/:id/forecast` | anyone | `from?`, which is today by default |
| `POST /offers` | dispatcher | `first_day` and `last_day` at the incident, `travel: {days_out, days_home}`, `travel_by_crew?: [{crew_id, days_out, days_home}]`, `crew_type_id?` |

A **forecast** supposes that the crew works every day from `from` on, apart from planned rest. It has
`complete_days`, and `stand_down_on`, the first day on which the crew isn't complete. Any trip home
has to end before that day.

**Offers** are in `offered`, with those that need the fewest replacements first. Every other crew is
in `unable`, with a `reason`: `too_late` to leave, `committed` to other duty, or `incomplete`.

Both list **replacements**: who drops out, the day that one is `needed_on`, whether they're
essential, and a `reason`, which is `at_limit`, `resting`, `on_other_duty`, `not_in_crew` or
`booked_later`. A forecast and an incomplete crew also have **shortages**: the first day on which
the crew is short of each qualification, or of people if `qualification` is null.

## What's proved, and what's tested
These are proved of the calculation, for any records that it's given:
- A day of travel or assignment is one day of duty, whichever crew or fire it was for, unless it was
  the crew's and the person was on a rest that their crew recorded for them.
- A count rises by one with each day of duty, and falls only when a full, unbroken rest is complete.
- A person's plan never has them working past the limit, or on a day when they're resting, on other
  duty or not in the crew.
- Someone counts toward a crew on a day only if their plan also leaves them the days to travel out
  and home.
- Given its members' plans, the stand-down day is exactly the first on which a crew lacks people or
  valid qualifications.
- A crew passes the test for an offer exactly if it needn't have left already, has no other duty,
  and is complete on every day from leaving to getting home.

The database refuses two crews for one person on one day. Each change by a leader that could take
away a worked day is checked before it's saved. That comparison is proved, and choosing whose days
to compare is only tested.

The rest is only tested: reading the right records and going back far enough, putting them together
into a crew and its reply, the lists of replacements and shortages, keeping days back for later
bookings, and who may call what. The tests compare the server with a plain model on random seasons,
and run the built program with 500 crews, 10,000 firefighters and three seasons of records. A search
of all of those crews takes under a second, or about three for the longest trip.
