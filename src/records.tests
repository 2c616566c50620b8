import keys
import random
import server/scenarios
import server/test_db
import ./fixtures { add_crew, add_firefighter, agency, day, with_server }

with scenarios
with Keys, keys.KeyChecks = fixtures.test_keys()

// A calendar visits every day of every entry, so this is what keeps its cost to the days it spans.
test "a history says nothing twice, however the entries overlap and the memberships are split" {
  var rng = random.new(u64(each(0..3)))
  with_server(() => {
    both = [add_crew("alpine").kept_by(agency()), add_crew("basin").kept_by(agency())]
    ann = add_firefighter("Ann")
    var joins = 0
    while joins < 40 {
      (crew, leaves) = (both[rng.below(2)], joins + rng.below(4))
      _ = crew.join_for(ann, joins, leaves)
      joins = leaves + 1 + rng.below(2)
    }

    for _ in 0..60 {
      (activity, first) = (["travel", "assignment", "rest"][rng.below(3)], rng.below(30))
      who: Int? = if rng.below(2) == 0 { ann } else { none }
      expect both[rng.below(2)].record(activity, day(first), day(first + rng.below(10)), who)
          .status()
        == 201
    }

    with db.Pool = db.new_pool(), db.Db = test_db.of_scene() {
      found = db.snapshot(tx => histories_since(edit tx, [ann], fixtures.date(0)))
      entries = (found.get(ann) else panic("it was asked for")).entries
      expect not entries.is_empty()
      for entry in entries {
        alike = entries.filter(other => Entry { ..other, days: entry.days } == entry)
        expect alike.count(other => other.days.overlaps(entry.days)) == 1
      }
    }
  })
}
