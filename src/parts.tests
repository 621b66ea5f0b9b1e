import ./route { Stop, ClockTime }

// A route by places of one letter each, as in "ABC". It takes no time.
pub fn by_way_of(letters: Str) -> Route {
  noon = ClockTime { minutes: 720 }
  Route.from_stops(List.filled_by(letters.size, at => {
    place = letters[at..at + 1]
    if at == 0 { Stop { place, depart: noon } } else { Stop { place, arrive: noon } }
  }))
}

// A bus for each word, as in "AB CD".
pub fn buses(ways: Str) -> Parts {
  ways.words().map(way => Part { by: :bus, route: Frozen.of(by_way_of(way)) })
}

fn positions(booked: Str, ways: Str) -> Text? {
  (try fit(buses(ways), by_way_of(booked))).map(it => "{it.from}-{it.to}").join(" ")
}

test positions {
  "ABCD", "AD"         => "0-3"
  "ABCD", "AB BC CD"   => "0-1 1-2 2-3"
  "ABCD", "AEB CD"     => "0-1 2-3"
  "ABCD", "BDAC"       => "1-2"
  "ABCD", "AE"         => none
  "ABCD", "CB"         => none
  "ABCD", "ABA"        => none
  "ABCD", "AC BD"      => none
  "ABCD", "CD AB"      => none
  "ABCBA", "AB"        => "0-1"
  "ABCBA", "BA"        => "1-4"
  "ABCBA", "CB BA"     => "2-3 3-4"
  "ABCBA", "AEA"       => "0-4"
  "ABCBA", "AB BEB BA" => "0-1 1-3 3-4"
  "ABCBA", "AB AB"     => none
}
