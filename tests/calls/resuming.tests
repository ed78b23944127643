// Tests saving and resuming, and then the records that are refused.

import codec
import crc
import /mirror_director {
  Director, Fetch, Receipt, ann, blocks_of, bob, deliver, download, file_of, is_suspect,
  mark_as_blamed, next_fetch, plan_fetches, restarted, span, summary,
}
import /src/file { File }
import /src/history { MirrorId }
import /src/ledger { Check }
import /src/options { Options }
import ./setups { after_mixed_failure, four_blocks, partway, with_refetch_begun }

fn resume(record: [u8]) -> Director { Director.resume(record, four_blocks, Options {}) }

fn saved_partway() -> List<u8> { partway().0.save() }

fn resumed_partway() -> Director { resume(saved_partway()) }

// Takes the rechecks of a download that was resumed partway, and fetches the rest. Returns its four
// checks, in order.
fn recheck_and_fetch_rest(edit director: Director) -> List<Check> {
  expect director.status() == :downloading and director.verified_bytes() == 0
  [:fetch(request, range)] = director.plan(0s) else panic("one fetch")
  expect range == span(250, 400)
  expect director.rechecks(0).is_empty() and director.rechecks(Int.min_value()).is_empty()
  first = director.rechecks(1)
  second = director.rechecks(10)
  expect blocks_of(first) == [span(0, 100)] and blocks_of(second) == [span(100, 200)]
  expect director.rechecks(10).is_empty()
  rest = deliver(edit director, Fetch { request, range })
  expect blocks_of(rest) == [span(200, 300), span(300, 400)]
  first + second + rest
}

// Completes such a download, and answers the check of the block `last` after the others.
fn expect_to_finish(edit director: Director, last: Int) {
  var checks = recheck_and_fetch_rest(edit director)
  checks.swap(last, 3)
  for check in checks[..3] { expect director.checked(check, true) == :verified }
  expect director.status() == :downloading and director.verified_bytes() == 300
  expect director.checked(checks[3], true) == :verified and director.status() == :complete
}

test "a resumed download fetches what's missing, and is complete once every block passes again" {
  var director = resumed_partway()
  expect_to_finish(edit director, last: each(0..4))
}

test "a record that the first version wrote still opens" {
  hex = "869c26718338affac078c7a9fd02a102fb58888e0000a102241ff461"
    + "18fa000160837a05e6e8fcfa1864427631199001c6b91071"
  record = codec.from_hex(hex) else panic("it's hex")
  var director = resume(record)
  expect_to_finish(edit director, last: 3)
}

test "a bad block with a kept byte is lost, and only its refetch can be blamed" {
  var director = resumed_partway()
  checks = recheck_and_fetch_rest(edit director)
  expect director.checked(checks[0], false) == :lost and director.checked(checks[2], false) == :lost
  expect director.standing(ann) == :active and not is_suspect(director, ann)
  refetches = plan_fetches(edit director)
  expect summary(refetches) == [(ann, 0, 100)]
  expect director.checked(deliver(edit director, refetches[0])[0], false) == :blamed(ann)
}

test "requests and checks from before the save are over" {
  (_, request, checks) = partway()
  var director = resumed_partway()
  _ = director.plan(0s)
  _ = director.rechecks(each(1, 2))
  expect director.received(request, "v1", span(250, 300), 0s) == Receipt {}
  for check in checks { expect director.checked(check, true) == :outdated }
}

test "a resumed download that's saved again loses nothing" {
  var director = resumed_partway()
  _ = director.plan(0s)
  expect director.checked(director.rechecks(1)[0], true) == :verified
  director = resume(director.save())
  expect_to_finish(edit director, last: each(0..4))
}

test "starting over discards the kept bytes and their rechecks" {
  var director = resumed_partway()
  _ = director.plan(0s)
  recheck = director.rechecks(1)[0]
  director.start_over(File { ..four_blocks, version: "v2" })
  expect director.checked(recheck, true) == :outdated and director.rechecks(10).is_empty()
  expect summary(plan_fetches(edit director)) == [(ann, 0, 400)]
}

test "only blame keeps a mirror from work after a resume, when the clock begins again" {
  file = File { size: 1 << 30, block_size: 1 << 20, version: "v1" }
  var director = Director(file, Options { min_request: 1 << 20, max_stalls: 2 })
  ids = List.filled_by(4, _ => director.add_mirror())
  fetches = plan_fetches(edit director, 59m)
  _ = director.checked(deliver(edit director, fetches[0], 59m)[0], false)
  _ = director.received(fetches[2].request, "v0", span(0, 0), 59m)
  director.stalled(fetches[1].request, 59m)
  director.stalled(next_fetch(edit director, 1h).request, 1h)
  director.stalled(fetches[3].request, 1h)
  expect ids.map(id => director.standing(id))
    == [:blamed, :unresponsive, :other_version("v0"), :active]

  director = Director.resume(director.save(), file, Options {})
  expect ids.map(id => director.standing(id)) == [:blamed, :active, :active, :active]
  expect plan_fetches(edit director, 0s).map(fetch => fetch.request.mirror) == ids[1..]
  expect director.add_mirror() == MirrorId(4)
  director.reinstate(ann)
  expect plan_fetches(edit director, 0s).map(fetch => fetch.request.mirror) == [ann, MirrorId(4)]
}

test "a refetch that's saved partway is begun again, still from a single mirror" {
  var (director, _) = with_refetch_begun()
  for _ in 0..each(1, 2) { director = restarted(director) }
  expect director.rechecks(10).is_empty()
  [:fetch(request, range)] = director.plan(0s) else panic("one fetch")
  expect range == span(0, 100)
  check = deliver(edit director, Fetch { request, range })[0]
  expect director.checked(check, false) == :blamed(request.mirror)
}

test "suspects are still given whole blocks after a resume" {
  var director = restarted(after_mixed_failure(1000, 3))
  expect summary(plan_fetches(edit director))
    == [(ann, 0, 100), (bob, 100, 200), (MirrorId(2), 200, 250)]
}

test "a solo block that's saved partway is begun again, and a full refetch is kept" {
  var director = after_mixed_failure(200, 2)
  [refetch, solo] = plan_fetches(edit director, 2s) else panic("two mirrors")
  _ = deliver(edit director, refetch, 2s)
  _ = director.received(solo.request, "v1", span(100, 130), 2s)
  director = restarted(director)
  expect blocks_of(director.rechecks(10)) == [span(0, 100)]

  // Ann has finished a refetch, so only bob is still a suspect.
  expect summary(plan_fetches(edit director)) == [(bob, 100, 200)]
}

test "a resumed download with no active mirror is only stuck once a byte is missing" {
  var director = download(100, 1)
  _ = deliver(edit director, next_fetch(edit director))
  mark_as_blamed(edit director, ann)
  director = restarted(director)
  expect director.status() == :downloading
  expect director.checked(director.rechecks(1)[0], false) == :lost and director.status() == :stuck
}

test "an empty file resumes as complete" {
  var director = restarted(download(0, each(0, 1)))
  expect director.status() == :complete and director.rechecks(1).is_empty()
}

test "a record of another file is refused" {
  file = each(
    File { ..four_blocks, version: "v2" },
    File { ..four_blocks, size: 401 },
    File { ..four_blocks, block_size: 50 },
  )
  expect Director.resume(saved_partway(), file, Options {}) fails :other_file
}

test "a record that's cut short, added to or changed in one byte is damaged" {
  record = saved_partway()
  for at in 0..record.size {
    expect resume(record[..at]) fails :damaged
    for flipped in 1..=255 {
      var changed = copy record
      changed[at] ^= u8(flipped)
      expect resume(changed) fails :damaged
    }
  }

  for added in 0..=255 { expect resume(record + [u8(added)]) fails :damaged }
}

test "a record that's forged with a right checksum is refused, or else can be finished" {
  var earlier = after_mixed_failure(450, 3)
  _ = deliver(edit earlier, plan_fetches(edit earlier, 2s)[2], 2s)
  record = earlier.save()
  var finished = 0
  for at in 0..record.size - 4 {
    for byte in 0..=255 {
      var forged = copy record[..record.size - 4]
      forged[at] = u8(byte)
      forged.put_le32(crc.crc32(0, forged))
      var director = Director.resume(forged, file_of(450), Options {}) catch _ { continue }
      _ = director.add_mirror()
      for _ in 0..3 {
        var checks = director.rechecks(10)
        for fetch in plan_fetches(edit director) { checks += deliver(edit director, fetch) }
        for check in checks { expect director.checked(check, true) == :verified }
      }

      expect director.status() == :complete
      finished += 1
    }
  }

  expect finished > record.size
}
