import json { Json }
import keys
import random
import server/scenarios { Reply }
import ./fixtures { add_crew, agency, crew_body, crew_type_body, day, with_server }

with scenarios
with Keys, keys.KeyChecks = fixtures.test_keys()

test "a crew is judged by its own type, even after that type has been replaced" {
  with_server(() => {
    fixtures.set_limits(14, 2)
    both = [add_crew("alpine"), add_crew("basin")]
    _ = agency().put("/crew-types/1", crew_type_body("alpine", 1, `{"EMT":1}`))
    for crew in both { _ = crew.join(fixtures.add_firefighter("Ann"), day(-30)) }

    reply = fixtures.propose(2, 4)
    expect reply.int_at("offered.size") == 1 and reply.int_at("offered.0.crew_id") == 2
    expect reply.int_at("unable.0.crew_id") == 1
    expect reply.text_at("unable.0.reason") == "incomplete"
    expect reply.json_at("unable.0.shortages")
      == `[{"from":"2027-03-02","qualification":"EMT","needed":1,"available":0}]`
  })
}

data DrawnType { min_size: Int, code: Text, count: Int }

fn DrawnType.draw(edit rng: random.Rng) -> DrawnType {
  DrawnType { min_size: 1 + rng.below(200), code: "Q{rng.below(9)}", count: 1 + rng.below(200) }
}

fn DrawnType.body(self, id: Int) -> Text {
  crew_type_body("{id}", @min_size, json.object().int(@code, @count).finish())
}

// A crew with nobody in it is short of all that it needs.
fn DrawnType.shortages(self) -> Text {
  lacking = [("null", @min_size), (json.quote(@code), @count)].map(((what, needed)) => {
    "\{\"from\":\"{day(1)}\",\"qualification\":{what},\"needed\":{needed},\"available\":0}"
  })

  "[{lacking.join(",")}]"
}

// There are more crews than a search reads at once. They share types, whose ids are unlike theirs,
// and a row that's replaced moves to the end of its table.
test "each crew needs just what its type says now, however types and crews are changed" {
  var rng = random.new(u64(each(0..3)))
  with_server(() => {
    fixtures.set_limits(14, 2)
    leader = fixtures.add_account("lee", "leader").id
    var types = List<DrawnType>(), type_ids = List<Int>()
    for id in 1..=6 {
      types.push(DrawnType.draw(edit rng))
      expect agency().post("/crew-types", types[id - 1].body(id)).int_at("id") == id
    }

    for id in 1..=30 {
      type_ids.push(1 + rng.below(6))
      expect agency().post("/crews", crew_body("{id}", type_ids[id - 1], leader)).int_at("id") == id
    }

    for _ in 0..4 {
      (type_id, crew_id) = (1 + rng.below(6), 1 + rng.below(30))
      types[type_id - 1] = DrawnType.draw(edit rng)
      type_ids[crew_id - 1] = 1 + rng.below(6)
      _ = agency().put("/crew-types/{type_id}", types[type_id - 1].body(type_id))
      _ = agency().put("/crews/{crew_id}", crew_body("{crew_id}", type_ids[crew_id - 1], leader))

      (offers, forecasts) = (fixtures.propose(2, 4), agency().get("/forecasts?from={day(1)}"))
      for at, id in type_ids {
        expected = types[id - 1].shortages()
        expect offers.json_at("unable.{at}.shortages") == expected
        if at < 25 { expect forecasts.json_at("items.{at}.shortages") == expected }
      }
    }
  })
}
