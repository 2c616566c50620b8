// A leader keeps to their own people. These draw leaders' edits close together, and look at the
// records that are left, without asking which edits should have been refused.
import json
import keys
import random
import server/scenarios
import ./fixtures { TestCrew, add_crew, add_firefighter, agency, day, with_server }

with scenarios
with Keys, keys.KeyChecks = fixtures.test_keys()

// A membership, or someone's own entry.
data Listed { id: Int, firefighter_id: Int, first_day: Text, last_day: Text? = none }

fn TestCrew.list(self, rows: Str) -> List<Listed> {
  page = json.parse(agency().get("/crews/{@id}/{rows}").body)
  var found = List<Listed>()
  for item in page.at("items").items() {
    found.push(Listed {
      id: item.at("id").int(),
      firefighter_id: item.at("firefighter_id").int(),
      first_day: item.at("first_day").text(),
      last_day: item.at("last_day").opt_text(),
    })
  }

  found
}

type Edit = join | move_membership_end | remove_membership | record | move_entry_end | remove_entry

// Has the leader try an edit near today, which may be refused.
fn TestCrew.try_edit(self, people: [Int], edit rng: random.Rng) {
  (person, first) = (people[rng.below(people.size)], rng.below(10) - 3)
  memberships = @list("memberships")
  membership = rng.choice(memberships)
    else Listed { id: 0, firefighter_id: person, first_day: day(first) }
  entry = rng.choice(@list("entries").map(each => each.id)) else 0
  reply = match Edit.all[rng.below(Edit.all.size)] {
    :join => @join(person, day(first))
    :move_membership_end => @end_membership(membership.id, day(first))
    :remove_membership => @remove_membership(membership.id)
    :record => {
      on = if day(first) < membership.first_day { copy membership.first_day } else { day(first) }
      @record(["rest", "travel"][rng.below(2)], on, on, membership.firefighter_id)
    }
    :move_entry_end => @end_entry(entry, day(first))
    :remove_entry => @remove_entry(entry)
  }

  expect reply.status() < 500
}

test "whatever leaders do, what they've recorded for someone follows a membership in that crew" {
  var rng = random.new(u64(each(0..3)))
  with_server(() => {
    both = [add_crew("alpine"), add_crew("basin")]
    people = [add_firefighter("Ann"), add_firefighter("Bo")]
    var entries_seen = 0
    for _ in 0..150 {
      crew = both[rng.below(2)]
      crew.try_edit(people, edit rng)
      memberships = crew.list("memberships")
      for entry in crew.list("entries") {
        entries_seen += 1
        expect memberships.any(
          each => each.firefighter_id == entry.firefighter_id and each.first_day <= entry.first_day
        )
      }
    }

    expect entries_seen > 0
  })
}

test "whatever leaders do, the entries of someone with no membership in their crew stay as they are" {
  var rng = random.new(u64(each(0..3)))
  with_server(() => {
    both = [add_crew("alpine"), add_crew("basin")]
    people = [add_firefighter("Ann"), add_firefighter("Bo"), add_firefighter("Cy")]
    var entries_seen = 0
    for _ in 0..100 {
      (crew, first) = (both[rng.below(2)], rng.below(10) - 3)
      if rng.below(4) == 0 {
        (activity, person) = (["rest", "travel", "assignment"][rng.below(3)], people[rng.below(3)])
        _ = crew.kept_by(agency()).record(activity, day(first), day(first + 3), person)
      }

      members = crew.list("memberships").map(each => each.firefighter_id)
      before = crew.list("entries").filter(each => not members.has(each.firefighter_id))
      crew.try_edit(people, edit rng)
      expect crew.list("entries").filter(each => not members.has(each.firefighter_id)) == before
      entries_seen += before.size
    }

    expect entries_seen > 0
  })
}
