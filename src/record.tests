import ./byte_set { Offset, Range }

fn span(start: Offset, end: Offset) -> ByteSet { ByteSet.of(Range { start, end }) }

fn sample() -> Record {
  Record {
    file: File { size: 450, block_size: 100, version: "v1" },
    kept: span(0, 250).without(span(30, 40)),
    refetches: span(300, 450),
    mirrors: [SavedMirror { is_blamed: true, is_suspect: false }],
    next_request: 3,
    next_check: 4,
  }
}

test "a record reads back as it was written" { expect Record.decode(sample().encode()) == sample() }

test "a record that no download could have written is refused, though its checksum is right" {
  record = each(
    Record { ..sample(), kept: span(450, 451) },
    Record { ..sample(), kept: span(0, 301) },
    Record { ..sample(), refetches: span(400, 500) },
    Record { ..sample(), refetches: span(301, 400) },
    Record { ..sample(), refetches: span(300, 449) },
    Record { ..sample(), next_request: Int.max_value() },
    Record { ..sample(), next_request: -1 },
    Record { ..sample(), next_check: Int.max_value() },
    Record { ..sample(), next_check: -1 },
  )
  expect Record.decode(record.encode()) is none
}
