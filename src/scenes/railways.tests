// The railways on which scenes start. A scene runs the real server on a simulated network, disk and
// clock.
import time { Date }
import server/scenarios { TestClient, move_clock }
import ../main
import ./bodies {
  Closure, Part, Plan, Train, by_bus, by_train, closure, dated, days, diverted, sections, train,
}
import ./requests { add_section, hire, put_closure, put_train }

// It's then just after 09:00 UTC on a Monday, which is 10:00 on this railway.
const clock_starts = Date { year: 2027, month: 3, day: 1 }

pub fn with_server(scene: fn()) {
  scenarios.run(
    main.main,
    settings: ["ADMIN_NAME=admin", "ADMIN_PASSWORD=admin password", "TIME_ZONE=Europe/Paris"],
    scene,
  )
}

// What has been entered when a scene begins. The train is named T, and the closure W1.
pub data Railway { today: Text, track: Text, train: Train? = none, closure: Closure? = none }

// Runs a scene with a planner and an engineer.
pub fn with_railway(railway: Railway, scene: fn(TestClient, TestClient)) {
  with_server(() => {
    today = Date.parse(dated(railway.today)) else panic("that isn't a date")
    move_clock(scenarios.day * time.days_between(clock_starts, today))
    (pat, eve) = (hire("pat", :planners), hire("eve", :engineers))
    for section in sections(railway.track) { _ = add_section(eve, section) }
    if railway.train is some(it) { expect put_train(pat, "T", it).status() == 201 }
    if railway.closure is some(it) { expect put_closure(eve, "W1", it).status() == 201 }
    scene(pat, eve)
  })
}

// For overnight runs, from 1 March:
//
//     Avon - Bridge - Castle
//        \           /
//         `- Dale --'
pub const castle_network = Railway {
  today: "03-01",
  track: "Avon-Bridge Bridge-Castle Avon-Dale Dale-Castle",
}

// By default it runs every night in June, and is between Bridge and Castle from 23:50 to 01:00.
pub fn sleeper(
  first: Str = "06-01",
  last: Str = "06-30",
  leaves: Str = "23:00",
  via: Str = "Bridge",
) -> Train {
  train("Avon {leaves}, {via} 23:40-23:50, Castle 25:00", days(first, last))
}

// By default it stops the sleeper's runs of 5, 6 and 7 June.
pub fn weekend_work(from: Str = "06-06T00:30", until: Str = "06-08T05:00") -> Closure {
  closure("Bridge-Castle", from, until)
}

// This takes the sleeper around that work.
pub const by_dale: Plan = diverted("Avon 23:00, Dale 24:10, Castle 25:30")

pub const sleeper_railway = Railway { ..castle_network, train: sleeper(), closure: weekend_work() }

// For runs by day, from 7 January:
//
//     A - B - C - D
//      \ /
//       E
pub const lettered_network = Railway { today: "01-07", track: "A-B B-C C-D A-E E-B" }

// From A by B to C, in the first 40 minutes of this hour.
pub fn way_at(hour: Int) -> Text {
  "A HH:00, B HH:20-HH:20, C HH:40".replace("HH", hour.zero_pad(2))
}

// By default it stops the runs of 10 and 11 April.
pub fn april_work(track: Str = "A-B", until: Str = "04-12T00:00") -> Closure {
  closure(track, "04-10T00:00", until)
}

// T leaves A for C at 10:00 every day of 2027, and W1 shuts its first section.
pub const daily_railway = Railway {
  ..lettered_network,
  train: train(way_at(10)),
  closure: april_work(),
}

// T goes on to D, and W1 shuts the middle of its journey.
pub const split_way = "A 10:00, B 10:20, C 10:40, D 11:00"

pub const split_railway = Railway {
  ..lettered_network,
  train: train(split_way),
  closure: april_work("B-C"),
}

// These take its passengers around that work.
pub const around: List<Part> = [
  by_train("A 10:00, B 10:20"),
  by_bus("B 10:30, C 11:20"),
  by_train("C 11:30, D 11:50"),
]
