const ann = MirrorId(0)
const bob = MirrorId(1)

// Its blocks are 0..10, 10..20 and 20..25.
fn small_ledger() -> Ledger { Ledger(File { size: 25, block_size: 10, version: "v1" }) }

fn Ledger.write(edit self, mirror: MirrorId, start: Offset, end: Offset) -> List<Check> {
  @store(Range { start, end }, mirror, "v1")
}

test "a block is checked once its last byte arrives, in whatever order" {
  var ledger = small_ledger()
  expect ledger.write(ann, 5, 12).is_empty()
  expect ledger.write(bob, 12, 25).map(check => check.block.end) == [20, 25]
  expect ledger.write(bob, 0, 4).is_empty()
  expect ledger.write(bob, 4, 5).map(check => check.block) == [Range { start: 0, end: 10 }]
}

test "the file is complete when its last block passes, and not before" {
  var ledger = small_ledger()
  for check in reverse ledger.write(ann, 0, 25) {
    expect not ledger.is_complete()
    expect ledger.settle(check, true) == :verified
  }

  expect ledger.is_complete()
}

test "a mirror is blamed for a block that it supplied in several pieces" {
  var ledger = small_ledger()
  _ = ledger.write(ann, 6, 10)
  _ = ledger.write(bob, 10, 11)
  expect ledger.settle(ledger.write(ann, 0, 6)[0], false) == :blamed(ann)
  expect ledger.missing.runs == [Range { start: 0, end: 10 }, Range { start: 11, end: 25 }]
}

test "one byte from another mirror prevents blame, until the block is fetched again" {
  var ledger = small_ledger()
  _ = ledger.write(bob, 9, 10)
  expect ledger.settle(ledger.write(ann, 0, 9)[0], false) == :suspected([ann, bob])
  expect ledger.settle(ledger.write(bob, 0, 10)[0], false) == :blamed(bob)
}

test "a late answer doesn't count for the block's new bytes" {
  var ledger = small_ledger()
  first = ledger.write(ann, 0, 10)[0]
  _ = ledger.settle(first, false)
  second = ledger.write(bob, 0, 10)[0]
  expect ledger.settle(first, each(true, false)) == :outdated
  expect ledger.settle(second, true) == :verified
  expect ledger.settle(second, false) == :outdated
}

test "the last block of the largest file doesn't overflow" {
  size = Int.max_value()
  var ledger = Ledger(File { size, block_size: 1 << 62, version: "v1" })
  expect ledger.write(ann, 0, size).map(check => check.block.end) == [1 << 62, size]
}

test "nothing is remembered about who supplied a verified block" {
  var ledger = small_ledger()
  checks = ledger.write(ann, 0, 15) + ledger.write(bob, 15, 25)
  for check in checks { _ = ledger.settle(check, true) }
  expect ledger.supplied.all((_, bytes) => bytes.is_empty())
}

test "a forgotten mirror's bytes stay, and its number only answers for later ones" {
  var ledger = small_ledger()
  whole = ledger.write(ann, 0, 15)[0]
  _ = ledger.write(ann, 20, 24)
  ledger.forget_mirror(ann)
  expect ledger.missing.runs == [Range { start: 15, end: 20 }, Range { start: 24, end: 25 }]
  expect ledger.settle(whole, false) == :suspected([])
  expect ledger.settle(ledger.write(ann, 15, 20)[0], false) == :suspected([ann])
  expect ledger.settle(ledger.write(bob, 24, 25)[0], false) == :suspected([bob])
  expect ledger.settle(ledger.write(ann, 0, 10)[0], false) == :blamed(ann)
}

test "forgetting one mirror doesn't let another off" {
  var ledger = small_ledger()
  _ = ledger.write(ann, 0, 10)
  check = ledger.write(bob, 10, 20)[0]
  ledger.forget_mirror(ann)
  expect ledger.settle(check, false) == :blamed(bob)
}

fn resumed_ledger(kept: [(Offset, Offset)]) -> Ledger {
  var set = ByteSet()
  for (start, end) in kept { set.add(Range { start, end }) }
  Ledger.resume(small_ledger().file, set, next_check: 7)
}

test "only the blocks that are wholly kept are rechecked, even once the others have filled" {
  var ledger = resumed_ledger([(0, 12), (14, 15), (19, 25)])
  expect ledger.write(ann, 12, 14).is_empty()
  expect ledger.write(ann, 15, 19) == [Check { id: 7, block: Range { start: 10, end: 20 } }]
  expect ledger.begin_rechecks(2).map(check => check.block.end) == [10, 25]
  expect ledger.begin_rechecks(2).is_empty() and ledger.verified_bytes() == 0
}

test "one kept byte prevents blame, until the block is fetched again" {
  var ledger = resumed_ledger([(9, 10)])
  expect ledger.settle(ledger.write(ann, 0, 9)[0], false) == :lost
  expect ledger.settle(ledger.write(ann, 0, 10)[0], false) == :blamed(ann)
}
