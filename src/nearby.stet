// Finds the closures around one run, so that it doesn't go through those of all the other days.
part of train_file

// A file's closures are in the order that they begin, so most blocks of them take up little time.
const block_size = 64

spec fn cover(blocks: [Span], closures: [Version<Closure>]) -> Bool {
  blocks.size == closures.size.ceil_div(block_size)
    and every at in 0..closures.size { blocks[at / block_size].covers(closures[at].value.work) }
}

fn spans_of_blocks(closures: [Version<Closure>]) -> List<Span> {
  claim cover(result, closures)

  var blocks = List<Span>()
  for at, version in closures {
    invariant cover(blocks, closures[..at])

    work = version.value.work
    if at % block_size == 0 { blocks.push(Span { from: work.from, until: work.until }) }
    blocks[at / block_size] = blocks[at / block_size].stretched_over(work)
  }

  blocks
}

pub fn TrainFile.closures_during(self, span: Span) -> List<read Version<Closure>> {
  claim every version in result {
    any stored in @closures { identical(stored, version) }
  }

  claim every version in @closures {
    if span.overlaps(version.value.work) {
      any found in result { identical(found, version) }
    }
  }

  var found = List<read Version<Closure>>()
  for index, block in @blocks {
    if block.until <= span.from or span.until <= block.from { continue }
    for version in @closures[index * block_size..].first_items(block_size) {
      if span.overlaps(version.value.work) { found.push(version) }
    }
  }

  found
}

fn TrainFile.closures_near(self, route: Route, day: Day) -> List<read Version<Closure>> {
  claim every version in result {
    any stored in @closures { identical(stored, version) }
  }

  claim every version in @closures {
    if is_in_way(version, route, day) {
      any found in result { identical(found, version) }
    }
  }

  @closures_during(Span.of_journey(route, day))
}

// The time that all of a closure's versions take up, or none if the file has none of them.
pub fn TrainFile.span_of(self, name: Name) -> Span? {
  claim every version in @closures {
    if version.name == name { result is some(span) and span.covers(version.value.work) }
  }

  var span: Span? = none
  for version in @closures {
    work = version.value.work
    if version.name != name { continue }
    span = span?.stretched_over(work) else Span { from: work.from, until: work.until }
  }

  span
}
