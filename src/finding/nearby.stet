// Finds the closures around one run, so that it doesn't go through those of all the other days.
part of train_file

// A file's closures are in the order that they begin, so most blocks of them take up little time.
const block_size = 64

spec fn cover(blocks: [Span], closures: [Version<Closure>]) -> Bool {
  blocks.size == closures.size.ceil_div(block_size)
    and every at in 0..closures.size { blocks[at / block_size].covers(closures[at].value.work) }
}

fn spans_of_blocks(closures: [Version<Closure>]) -> List<Span> {
  claim cover(result, closures)

  var blocks = List<Span>()
  for at, version in closures {
    invariant cover(blocks, closures[..at])

    work = version.value.work
    if at % block_size == 0 { blocks.push(Span.of_work(work)) }
    blocks[at / block_size] = blocks[at / block_size].stretched_over(work)
  }

  blocks
}

pub fn TrainFile.closures_during(self, span: Span) -> List<read Version<Closure>> {
  claim every version in result {
    any stored in @closures { identical(stored, version) }
  }

  claim every version in @closures {
    if span.overlaps_work(version.value.work) {
      any found in result { identical(found, version) }
    }
  }

  var found = List<read Version<Closure>>()
  for index in 0..@blocks.size {
    for offset, version in @block_during(index, span) {
      invariant every at in 0..min(index * block_size + offset, @closures.size) {
        if span.overlaps_work(@closures[at].value.work) {
          any kept in found { identical(kept, @closures[at]) }
        }
      }

      if span.overlaps_work(version.value.work) { found.push(version) }
    }
  }

  found
}

// Whether a closure that passes the test is in the journey's way.
fn TrainFile.meets_any(
  self,
  route: Route,
  day: Day,
  test: pure fn(Version<Closure>) -> Bool,
) -> Bool {
  claim result == any version in @closures { test(version) and is_in_way(version, route, day) }

  journey = Span.of_journey(route, day)
  for index in 0..@blocks.size {
    for it in @block_during(index, journey) {
      if journey.overlaps_work(it.value.work) and test(it) and it.value.work.blocks(route, day) {
        return true
      }
    }
  }

  false
}

// A block's closures, or none of them if it's all outside the span.
fn TrainFile.block_during(self, index: Int, span: Span) -> [Version<Closure>] {
  require 0 <= index < @blocks.size

  if not span.overlaps(@blocks[index]) { return [] }
  @closures[index * block_size..].first_items(block_size)
}

// The time that all of a closure's versions take up, or none if the file has none of them.
pub fn TrainFile.span_of(self, name: Name) -> Span? {
  claim every version in @closures {
    if version.name == name { result is some(span) and span.covers(version.value.work) }
  }

  var span: Span? = none
  for version in @closures {
    work = version.value.work
    if version.name != name { continue }
    span = span?.stretched_over(work) else Span.of_work(work)
  }

  span
}
