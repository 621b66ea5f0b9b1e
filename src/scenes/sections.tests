import random { Rng }
import tasks
import server/scenarios { anonymous, power_loss, start }
import ./bodies { Section }
import ./railways { with_server }
import ./requests { add_section, logged_in }

test "a section is kept once, whichever end is named first" with scenarios {
  with_server(() => {
    admin = logged_in("admin")
    expect admin.post("/sections", `{"from":"York","to":"Selby"}`).status() == 201
    expect admin.post("/sections", `{"from":"Selby","to":"York"}`).status() == 200
    expect admin.post("/sections", `{"from":"York","to":"York"}`).status() == 400
    expect admin.post("/sections", `{"from":"York ","to":"Selby"}`).status() == 400
    expect anonymous().get("/sections").status() == 401

    power_loss()
    start([])
    expect admin.get("/sections").json_at("items") == `[{"from":"Selby","to":"York"}]`
  })
}

test "when three people add a new place at once, only one spelling gets in" with scenarios {
  with_server(() => {
    (admin, names) = (logged_in("admin"), ["York", "york", "YORK"])
    codes = simulate(
      only: [],
      () => tasks.map_index(
        3,
        at => add_section(admin, Section { from: "Selby", to: names[at] }).status(),
      ),
    )
    expect codes.sorted() == [201, 409, 409]
  })
}

test "a second spelling of a place is refused" with scenarios {
  with_server(() => {
    admin = logged_in("admin")
    expect add_section(admin, Section { from: "Doncaster", to: "King's Cross" }).status() == 201
    refused = add_section(admin, Section { from: "Doncaster", to: "kings cross" })
    expect refused.status() == 409 and refused.text_at("error") == "similar_place"
    expect refused.text_at("message").contains("King's Cross")

    expect add_section(admin, Section { from: "Selby", to: "selby" }).status() == 409
    expect add_section(admin, Section { from: "Selby", to: "King's Cross" }).status() == 201
    expect admin.get("/sections").int_at("items.size") == 2
  })
}

// Each of these is a place of its own, since only A to Z and four marks are passed over.
const places: List<Text> = ["ayr", "ayr2", "ayr_", "a\tyr", "a’yr", "ayré", "ayrÉ", "zed", ""]

// Writes a place with random capitals, spaces, hyphens, periods and apostrophes.
fn misspell(edit rng: Rng, place: Str) -> Text {
  var name = ""
  for letter in place.chars {
    name.add(if rng.below(8) == 0 { "{letter}".upper_ascii() } else { "{letter}" })
    if rng.below(8) == 0 { name.add([" ", "-", ".", "'"][rng.below(4)]) }
  }

  if name.is_blank() { ["-", ". '"][rng.below(2)] } else { name.trim() }
}

test "each place keeps the spelling that it was first given, and no other section is refused" (
  seed: u64,
) with scenarios {
  with_server(() => {
    admin = logged_in("admin")
    var rng = random.new(seed), spellings = Map<Text, Text>(), added = Set<(Text, Text)>()
    for _ in 0..80 {
      (one, other) = (places[rng.below(places.size)], places[rng.below(places.size)])
      (from, to) = (misspell(edit rng, one), misspell(edit rng, other))
      if from == to { continue }

      var resembled = List<Text>()
      if spellings.get(one) is some(known) and known != from { resembled.push(known) }
      if spellings.get(other) is some(known) and known != to { resembled.push(known) }
      if one == other { resembled.extend([from, to]) }

      reply = add_section(admin, Section { from, to })
      if resembled.is_empty() {
        expect reply.status()
          == if added.add((min(one, other), max(one, other))) { 201 } else { 200 }
        spellings[one] = from
        spellings[other] = to
      } else {
        expect reply.status() == 409 and reply.text_at("error") == "similar_place"
        expect resembled.any(name => reply.text_at("message").contains("like \"{name}\""))
      }
    }

    expect admin.get("/sections").int_at("items.size") == added.size
  })
}
