fn minute(text: Str) -> WallMinute {
  wall_minute(LocalTime.read(text) else panic("that isn't a time")) else panic("it's out of range")
}

fn between(a: Str, b: Str) -> Section {
  Section.between(a, b) else panic("those are the same place")
}

// Whether closing a section stops the run of 5 June, which is on B-C from 23:50 to 01:00, and
// then crosses C-D within a minute.
fn is_blocked(a: Str, b: Str, from: Str, until: Str) -> Bool {
  legs: List<Leg> = [
    Leg { section: between("A", "B"), is_ascending: true, depart: 1_380, arrive: 1_420 },
    Leg { section: between("B", "C"), is_ascending: true, depart: 1_430, arrive: 1_500 },
    Leg { section: between("C", "D"), is_ascending: true, depart: 1_500, arrive: 1_500 },
  ]
  work = Work {
    sections: Frozen.of(Set.of([between(a, b)])),
    from: minute("2027-06-{from}"),
    until: minute("2027-06-{until}"),
  }

  work.blocks(Route { legs }, minute("2027-06-05T00:00") / minutes_per_day)
}

test is_blocked {
  "B", "C", "06T00:30", "06T05:00" => true
  "C", "B", "06T00:59", "06T05:00" => true
  "B", "C", "06T01:00", "06T05:00" => false
  "B", "C", "05T20:00", "05T23:50" => false
  "B", "C", "05T20:00", "05T23:51" => true
  "B", "C", "05T00:30", "05T05:00" => false
  "A", "B", "05T23:40", "06T05:00" => false
  "A", "C", "01T00:00", "30T00:00" => false
  "C", "D", "06T01:00", "06T05:00" => true
  "C", "D", "06T00:00", "06T01:00" => false
}

test "a time reads back" (at: WallMinute) { expect wall_minute(local_time(at)) == at }
