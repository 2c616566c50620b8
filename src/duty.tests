// Reads days as one letter each: d for duty, r for rest, and a dot for nothing recorded.
pub fn days_of(letters: Str) -> List<DayKind> {
  letters.bytes.map(letter => match letter {
    'd' => DayKind.duty
    'r' => DayKind.rest
    else => DayKind.unrecorded
  })
}

fn count_of(letters: Str) -> Int {
  tally(days_of(letters), Limits { max_duty_days: 14, rest_days: 2 }).duty_days
}

test "a full rest resets the count" {
  expect count_of("") == 0
  expect count_of("dddrr") == 0
  expect count_of("dddrrr..dd") == 2
}

test "a short or broken rest doesn't" {
  expect count_of("dddr") == 3
  expect count_of("dddrdr") == 4
  expect count_of("dddr.rd") == 4
}

test "unrecorded days are neither duty nor rest" { expect count_of("ddd..........d") == 4 }
