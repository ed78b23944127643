// Sends the Director reports in any order, including late, repeated and false ones.

import random
import /src/byte_set { Range }
import /src/file { File }
import /src/history { MirrorId }
import /src/mirror { Standing }
import /src/options { Options }
import ./installer { Installer }

const mirrors = 3

type FileSize = Int where 0 <= it <= 90
type Small = Int where 1 <= it <= 16

fn take_step(edit installer: Installer, edit rng: random.Rng) {
  connection = rng.choice(copy installer.open)
  version = copy installer.file.version
  match rng.below(100) {
    0..=44 => if connection is some(open) {
      range = Range { start: open.next, end: open.next + rng.below(9) }
      installer.receive(open.request, version, range, is_good: rng.below(8) > 0)
    }
    45..=49 => if connection is some(open) { installer.stall(open.request) }
    50..=51 => if connection is some(open) {
      installer.receive(open.request, "other", Range { start: open.next, end: open.end }, true)
    }
    // Any range at all, for a request that's probably over.
    52..=57 => if rng.choice(copy installer.requests) is some((request, asked)) {
      start = rng.below(asked.end)
      range = Range { start, end: start + rng.below(30) }
      installer.receive(request, if rng.below(4) == 0 { "v0" } else { version }, range, false)
    }
    58 => if rng.choice(copy installer.requests) is some((request, _)) { installer.stall(request) }
    59..=64 => if rng.choice(copy installer.checks) is some(check) {
      installer.answer(check, late_answer: rng.below(2) == 0)
    }
    65..=74 => installer.answer_all()
    75..=82 => installer.director.reinstate(MirrorId(rng.below(mirrors)))
    83 => if rng.below(3) == 0 {
      size = rng.below(90)
      installer.start_over(File { size, block_size: 1 + rng.below(16), version: "{version}+" })
    }
    else => installer.now += 100ms * (1 << rng.below(10))
  }

  if rng.below(4) > 0 { installer.plan() }
}

fn maybe_restart(edit installer: Installer, options: Options, edit rng: random.Rng) {
  match rng.below(20) {
    0 => {
      before = standings(installer)
      start = rng.below(90)
      installer.restart(options, lost: Range { start, end: start + rng.below(20) })
      expect standings(installer)
        == before.map(it => if it is :blamed { Standing.blamed } else { :active })
    }
    1..=3 => installer.take_rechecks(rng.below(5) - 1)
    else => {}
  }
}

fn maybe_replace(edit installer: Installer, edit rng: random.Rng) {
  if rng.below(8) > 0 { return }
  index = rng.below(mirrors)
  var expected = standings(installer)
  expected[index] = :active
  installer.replace_mirror(MirrorId(index))

  // The old server's reports may still be on their way.
  for (request, asked) in copy installer.requests {
    if request.mirror != MirrorId(index) { continue }
    match rng.below(8) {
      0 => installer.receive(request, copy installer.file.version, asked, false)
      1 => installer.receive(request, "other", asked, false)
      2 => installer.stall(request)
      else => {}
    }
  }

  expect standings(installer) == expected
}

fn standings(installer: Installer) -> List<Standing> {
  List.filled_by(mirrors, i => installer.director.standing(MirrorId(i)))
}

fn report_then_finish(
  size: FileSize,
  block_size: Small,
  min_request: Small,
  steps: u8,
  seed: u32,
  restarts: Bool = false,
  replacements: Bool = false,
) {
  var rng = random.new(seed)
  options = Options { min_request, max_request: 40, max_stalls: 3 }
  var installer = Installer(File { size, block_size, version: "v0" }, options, mirrors)
  for _ in 0..steps {
    take_step(edit installer, edit rng)
    if restarts { maybe_restart(edit installer, options, edit rng) }
    if replacements { maybe_replace(edit installer, edit rng) }
  }

  // From here on, the first mirrors only stall.
  honest = installer.director.add_mirror()
  for _ in 0..300 {
    installer.take_rechecks(3)
    installer.answer_all()
    installer.plan()
    if installer.director.status() == :complete { break }
    installer.now += 1s
    for open in copy installer.open {
      if open.request.mirror == honest {
        range = Range { start: open.next, end: open.end }
        installer.receive(open.request, copy installer.file.version, range, true)
      } else {
        installer.stall(open.request)
      }
    }
  }

  expect installer.ended_well(liars: List.filled_by(mirrors, i => MirrorId(i)))
}

test "the rules hold whatever is reported, and one honest mirror can then finish" (
  size: FileSize,
  block_size: Small,
  min_request: Small,
  steps: u8,
  seed: u32,
) {
  report_then_finish(size, block_size, min_request, steps, seed)
}

test "the rules hold across restarts that lose writes, and one honest mirror can then finish" (
  size: FileSize,
  block_size: Small,
  min_request: Small,
  steps: u8,
  seed: u32,
) {
  report_then_finish(size, block_size, min_request, steps, seed, restarts: true)
}

test "the rules hold as mirrors are replaced, and one honest mirror can then finish" (
  size: FileSize,
  block_size: Small,
  min_request: Small,
  steps: u8,
  seed: u32,
  restarts: Bool,
) {
  report_then_finish(size, block_size, min_request, steps, seed, restarts, replacements: true)
}

test "a request that's continued, shortened and then taken in one plan leaves no order" {
  report_then_finish(size: 40, block_size: 14, min_request: 2, steps: 53, seed: 4)
}
