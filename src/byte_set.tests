type Place = Int where 0 <= it <= 12
type Change = add(Place, Place) | remove(Place, Place)

fn between(a: Offset, b: Offset) -> Range { Range { start: min(a, b), end: max(a, b) } }

test "ranges that touch merge, and a hole splits a run" {
  var set = ByteSet.of(between(0, 4))
  set.add(between(8, 12))
  set.add(between(4, 8))
  expect set.runs == [between(0, 12)]
  set.remove(between(5, 6))
  expect set.runs == [between(0, 5), between(6, 12)]
}

test "a set can hold every offset" {
  var set = ByteSet.of(between(0, Int.max_value()))
  set.remove(between(1, Int.max_value() - 1))
  expect set.size() == 2
  set.add(between(0, Int.max_value()))
  expect set.size() == Int.max_value()
}

test "a set agrees with a flag for each byte" (changes: List<Change>, a: Place, b: Place) {
  var set = ByteSet(), flags = List.filled(12, false)
  for change in changes {
    match change {
      :add(x, y) => {
        set.add(between(x, y))
        flags[min(x, y)..max(x, y)].fill(true)
      }
      :remove(x, y) => {
        set.remove(between(x, y))
        flags[min(x, y)..max(x, y)].fill(false)
      }
    }

    asked = flags[min(a, b)..max(a, b)]
    expect set.covers(between(a, b)) == not asked.has(false)
    expect set.overlaps(between(a, b)) == asked.has(true)
    expect set.size() == flags.count(flag => flag)
    expect set.is_empty() == not flags.has(true)
  }
}

fn set_of(flags: [Bool]) -> ByteSet {
  var set = ByteSet()
  for byte, flag in flags {
    if flag { set.add(between(byte, byte + 1)) }
  }

  set
}

test "one set without another agrees with their flags" (a: [Bool; 12], b: [Bool; 12]) {
  expect set_of(a).without(set_of(b)) == set_of(List.filled_by(12, i => a[i] and not b[i]))
}

test "the first byte from a place is the next flag" (flags: [Bool; 12], start: Place) {
  expect set_of(flags).first_from(start).map(byte => byte - start) == flags[start..].find(true)
}

test "saved runs are only read if a set could have them" (ends: List<(Place, Place)>) {
  runs = ends.map(((a, b)) => between(a, b))
  var set = ByteSet()
  for run in runs { set.add(run) }
  expect ByteSet.from_stand_in(set.stand_in()) == set
  expect (ByteSet.from_stand_in(runs) is not none) == (runs == set.runs)
}
