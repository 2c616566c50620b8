// The rests that an offer says it relies on.
import json
import keys
import random
import server/scenarios
import ./fixtures { add_crew, agency, ann, bo, crew_of, day, duty_days, with_server }

with scenarios
with Keys, keys.KeyChecks = fixtures.test_keys()

fn rests_offered(first: Int, last: Int) -> Text {
  fixtures.propose(first, last).json_at("offered.0.rests_needed")
}

// Each is whose rest it is, its first day, and its `over_limit_on`.
fn listing(rests: [(Int, Int, Int)]) -> Text {
  items = rests.map(((who, first, over)) => {
    json.object()
      .int("firefighter_id", who)
      .text("name", fixtures.names[who - 1])
      .text("first_day", day(first))
      .text("last_day", day(first + 1))
      .text("over_limit_on", day(over))
      .finish()
  })

  "[{items.join(",")}]"
}

test "an offer lists the rest before the crew's next assignment, until all of it is recorded" {
  with_server(() => {
    crew = crew_of(2)
    _ = crew.record("assignment", day(17), day(30))
    expect rests_offered(2, 13) == listing([(ann, 15, 17), (bo, 15, 17)])
    _ = crew.record("rest", day(16), day(16))
    expect rests_offered(2, 13) == listing([(ann, 15, 17), (bo, 15, 17)])
    _ = crew.record("rest", day(15), day(16))
    expect rests_offered(2, 13) == "[]"
  })
}

test "no rest is listed if the trip and the later duty fit within the limit together" {
  with_server(() => {
    crew = crew_of(2)
    later = crew.record("assignment", day(20), day(28)).int_at("id")
    expect rests_offered(2, 4) == "[]"
    _ = crew.end_entry(later, day(29))
    expect rests_offered(2, 4) == listing([(ann, 6, 29), (bo, 6, 29)])
  })
}

test "a rest is the earliest that fits around someone's own duty, and the earliest is listed first" {
  with_server(() => {
    crew = crew_of(2)
    _ = crew.record("travel", day(12), day(12), ann)
    _ = crew.record("assignment", day(20), day(24), ann)
    expect rests_offered(2, 9) == listing([(ann, 13, 23)])
    _ = crew.record("assignment", day(20), day(24), bo)
    expect rests_offered(2, 9) == listing([(bo, 11, 24), (ann, 13, 23)])
  })
}

test "someone who drops out may need a rest during the trip, and another if they come back" {
  with_server(() => {
    crew = crew_of(2)
    _ = crew.record("assignment", day(-10), day(-1), ann)
    _ = crew.record("assignment", day(8), day(9), ann)
    expect fixtures.propose(2, 9).json_at("offered.0.replacements")
      == `[{"needed_on":"2027-03-05","firefighter_id":1,"name":"Ann","reason":"at_limit",`
        + `"is_essential":false}]`
    expect rests_offered(2, 9) == listing([(ann, 5, 8)])

    _ = crew.record("rest", day(10), day(11), ann)
    _ = crew.record("assignment", day(17), day(28), ann)
    expect rests_offered(2, 13) == listing([(ann, 5, 8), (ann, 15, 28)])
  })
}

test "another crew's rest is neither rest nor duty on a trip day, and still a rest afterward" {
  with_server(() => {
    (crew, basin) = (crew_of(2), add_crew("basin").kept_by(agency()))
    _ = basin.record("rest", day(3), day(4), ann)
    later = crew.record("assignment", day(11), day(20), ann).int_at("id")
    expect rests_offered(2, 5) == "[]"
    _ = crew.end_entry(later, day(21))
    expect rests_offered(2, 5) == listing([(ann, 7, 21)])
    _ = basin.record("rest", day(9), day(10), ann)
    expect rests_offered(2, 5) == "[]"
  })
}

test "duty decades ahead needs a rest too, since days with no record aren't one" {
  with_server(() => {
    _ = crew_of(2).record("travel", "2099-12-31", "2099-12-31", bo)
    expect rests_offered(2, 13) == listing([(bo, 15, 26_603)])
  })
}

// This judges an offer by the counts from the records, once its leader has acted on it. Ann is the
// whole crew, so she works every day of a trip that's offered.
test "a trip and its listed rests never take later duty past the limit, and each rest is needed" {
  (limit, rest_days) = each((5, 2), (4, 1), (7, 3))
  var rng = random.new(u64(limit))
  with_server(() => {
    crew = crew_of(1).kept_by(agency())
    fixtures.set_limits(limit, rest_days)
    var offers_seen = 0, rests_seen = 0
    for _ in 0..40 {
      var ids = List<Int>(), later_duty = List<Int>()
      for _ in 0..4 {
        (first, is_rest) = (rng.below(28) - 6, rng.below(4) == 0)
        last = first + rng.below(limit)
        who: Int? = if rng.below(2) == 0 { ann } else { none }
        activity = if is_rest { "rest" } else { "travel" }
        ids.push(crew.record(activity, day(first), day(last), who).int_at("id"))
        if not is_rest {
          later_duty.extend(List.filled_by(last - first + 1, at => first + at))
        }
      }

      last = 2 + rng.below(limit - 2)
      offer = fixtures.propose(2, last)
      if offer.int_at("offered.size") == 1 {
        offers_seen += 1
        without_trip = later_duty.map(on => duty_days(ann, day(on)))
        ids.push(crew.record("assignment", day(1), day(last + 1)).int_at("id"))
        for at in 0..offer.int_at("offered.0.rests_needed.size") {
          rests_seen += 1
          rest = "offered.0.rests_needed.{at}"
          expect duty_days(ann, offer.text_at("{rest}.over_limit_on")) > limit
          (first_day, last_day) =
            (offer.text_at("{rest}.first_day"), offer.text_at("{rest}.last_day"))
          ids.push(crew.record("rest", first_day, last_day, ann).int_at("id"))
        }

        // Later duty may be past the limit by itself.
        for at, on in later_duty {
          expect duty_days(ann, day(on)) <= max(limit, without_trip[at])
        }
      }

      for id in ids { _ = crew.remove_entry(id) }
    }

    expect 0 < rests_seen < offers_seen
  })
}
