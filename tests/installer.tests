// An installer that knows the origin of each byte on its disk. It checks every answer from the
// Director against the rules in NOTES.md, and shares no logic with it.

import /mirror_director { Director, Receipt }
import /src/byte_set { Offset, Range }
import /src/file { File }
import /src/history { MirrorId }
import /src/ledger { Check }
import /src/meter { Time }
import /src/mirror { RequestId }
import /src/options { Options }

// One that's from before a restart has no mirror. `server` is the one that had that number then.
data Byte { mirror: MirrorId?, server: Int, version: Text, is_good: Bool }

// `next` and `end` bound the bytes that the Director is still waiting for.
pub data Connection { request: RequestId, next: Offset, end: Offset, opened: Time, sent: Int = 0 }

type Block = unchecked | to_recheck | awaited(Check) | failed | passed

pub type Installer {
  pub director: Director,
  pub now: Time = 0s,
  pub readonly file: File,
  pub readonly open: List<Connection> = [],
  // Every request and check that it has been given, so that a test can report them again.
  pub readonly requests: List<(RequestId, Range)> = [],
  pub readonly checks: List<Check> = [],
  pub readonly blamed: List<MirrorId> = [],
  disk: List<Byte?>,
  blocks: List<Block>,
  ever_failed: Set<Int> = Set(),
  ever_suspected: Set<MirrorId> = Set(),
  // The blocks that one of those was asked for by themselves, which may be solo blocks.
  solo_blocks: Set<Int> = Set(),
  // How many times each mirror has been replaced, and the requests to the servers that are gone.
  servers: Map<MirrorId, Int> = Map(),
  withdrawn: Set<RequestId> = Set(),
}

pub fn Installer.new(file: File, options: Options, mirrors: Int) -> Installer {
  var director = Director(file, options)
  for _ in 0..mirrors { _ = director.add_mirror() }
  Installer { director, file, disk: List.filled(file.size, none), blocks: new_blocks(file) }
}

fn new_blocks(file: File) -> List<Block> {
  List.filled(file.size.ceil_div(file.block_size), :unchecked)
}

pub fn Installer.start_over(edit self, file: File) {
  @director.start_over(file)
  @file = file
  @disk = List.filled(file.size, none)
  @blocks = new_blocks(file)
  @ever_failed = Set()
  @solo_blocks = Set()
}

// Saves the download and resumes it, after the disk has lost these bytes.
pub fn Installer.restart(edit self, options: Options, lost: Range) {
  @director = Director.resume(@director.save(), @file, options)
  expect @director.verified_bytes() == 0
  @open = []
  for edit block in @blocks {
    if block is :awaited(_) | :passed { block = :to_recheck }
  }

  for at in 0..@file.size {
    if @blocks[at / @file.block_size] is :failed { @disk[at] = none }
    if edit @disk[at] is some(byte) {
      byte.mirror = none
      if lost.start <= at < lost.end { byte.is_good = false }
    }
  }
}

// Leaves the old server's connection open, since it's for the Director to cancel that.
pub fn Installer.replace_mirror(edit self, mirror: MirrorId) {
  verified = @director.verified_bytes()
  @director.replace_mirror(mirror)
  expect @director.verified_bytes() == verified
  @servers.increment(mirror)
  _ = @ever_suspected.swap_remove(mirror)
  for (request, _) in @requests {
    if request.mirror == mirror { @withdrawn.add(request) }
  }
}

pub fn Installer.take_rechecks(edit self, limit: Int) {
  due = List.filled_by(@blocks.size, i => i).filter(i => @blocks[i] is :to_recheck)
  checks = @director.rechecks(limit)
  expect checks.map(check => check.block.start / @file.block_size) == due.first_items(max(limit, 0))
  for check in checks {
    @blocks[check.block.start / @file.block_size] = :unchecked
    @begin_check(check)
  }
}

pub fn Installer.plan(edit self) {
  orders = @director.plan(@now)
  for order in orders {
    match order {
      :fetch(request, range) => {
        expect range.start < range.end
          and not @requests.any(((id, _)) => id.number == request.number)
        expect not orders.has(:cancel(request))
        @judge_fetch(request.mirror, range)
        @requests.push((request, range))
        @open.push(Connection { request, next: range.start, end: range.end, opened: @now })
      }
      :shorten(request, end) => {
        edit connection = @open.first_where(it => it.request == request) else panic("it's open")
        expect connection.next < end < connection.end
        connection.end = end
      }
      :cancel(request) => {
        expect @requests.any(((id, _)) => id == request)
        @close(request)
      }
    }
  }

  for i, a in @open {
    expect a.end <= @file.size and @director.standing(a.request.mirror) == :active
    expect not @withdrawn.has(a.request)
    for b in @open[..i] {
      expect a.request.mirror != b.request.mirror and (a.end <= b.next or b.end <= a.next)
    }
  }

  expect (@director.status() == :complete) == @blocks.all(block => block is :passed)
}

pub fn Installer.receive(edit self, request: RequestId, version: Str, range: Range, is_good: Bool) {
  receipt = @director.received(request, version, range, @now) catch :skipped_bytes(next) {
    expect next < range.start and not @withdrawn.has(request)
    return
  }

  if @withdrawn.has(request) { expect receipt == Receipt {} }
  if receipt.write is some(write) {
    edit connection = @open.first_where(it => it.request == request) else panic("it's open")
    expect write == Range { start: connection.next, end: min(range.end, connection.end) }
    expect receipt.wants_more == (write.end < connection.end)
    connection.next = write.end
    connection.sent += write.end - write.start
    for at in write.start..write.end {
      expect @blocks[at / @file.block_size] is :unchecked | :failed
      @disk[at] = Byte { mirror: request.mirror, server: @server(request.mirror), version, is_good }
    }

    expect @disk.all(byte => byte is none or byte?.version == @file.version)
  }

  for check in receipt.checks { @begin_check(check) }
  if not receipt.wants_more { @close(request) }
}

pub fn Installer.stall(edit self, request: RequestId) {
  @director.stalled(request, @now)
  @close(request)
}

// Answers a check truthfully. One that it no longer awaits is given the answer that it once had.
pub fn Installer.answer(edit self, check: Check, late_answer: Bool = true) {
  index = @blocks.find(:awaited(check)) else {
    expect @director.checked(check, late_answer) == :outdated
    return
  }

  passed = @bytes_of(check).all(byte => byte.is_good)
  verdict = @director.checked(check, passed)
  @blocks[index] = if passed { :passed } else { :failed }
  if passed {
    expect verdict == :verified
    return
  }

  @ever_failed.add(index)
  suppliers = @suppliers_of(check)
  if suppliers.any(((mirror, _)) => mirror is none) {
    expect verdict == :lost
  } else if suppliers is [(some(only), server)] and server == @server(only) {
    expect verdict == :blamed(only)
    @blamed.push(only)
  } else {
    suspects = suppliers
      .filter_map(((mirror, server)) => if server == @server(try mirror) { mirror } else { none })
      .sorted()
    expect verdict == :suspected(suspects)
    @ever_suspected.extend(suspects)
  }

  for at in check.block.start..check.block.end { @disk[at] = none }
}

pub fn Installer.answer_all(edit self) {
  for block in copy @blocks {
    if block is :awaited(check) { @answer(check) }
  }
}

// Whether the file is whole and right, and only mirrors that lied were blamed.
pub fn Installer.ended_well(self, liars: [MirrorId]) -> Bool {
  @director.status() == :complete
    and @director.verified_bytes() == @file.size
    and @disk.all(byte => byte?.is_good == true)
    and @blamed.all(mirror => liars.has(mirror))
}

// No kept byte is fetched again, unless it was in an unfinished solo block.
fn Installer.judge_fetch(edit self, mirror: MirrorId, range: Range) {
  for at in range.start..range.end {
    if @disk[at] is some(byte) and byte.mirror is none {
      expect @solo_blocks.has(at / @file.block_size)
    }
  }

  is_block = range.start % @file.block_size == 0
    and range.end == min(range.start + @file.block_size, @file.size)
  if is_block and @ever_suspected.has(mirror) { @solo_blocks.add(range.start / @file.block_size) }
}

fn Installer.begin_check(edit self, check: Check) {
  expect not @checks.any(earlier => earlier.id == check.id)
  index = check.block.start / @file.block_size
  expect check.block.start == index * @file.block_size
  expect check.block.end == min((index + 1) * @file.block_size, @file.size)
  expect @blocks[index] is :unchecked | :failed
  expect @suppliers_of(check).size == 1 or not @ever_failed.has(index)
  @blocks[index] = :awaited(check)
  @checks.push(check)
}

fn Installer.bytes_of(self, check: Check) -> List<Byte> {
  @disk[check.block.start..check.block.end].map(byte => byte else panic("a checked block is full"))
}

fn Installer.suppliers_of(self, check: Check) -> List<(MirrorId?, Int)> {
  Set.of(@bytes_of(check).map(byte => (byte.mirror, byte.server))).keys()
}

fn Installer.server(self, mirror: MirrorId) -> Int { @servers.get(mirror) else 0 }

fn Installer.close(edit self, request: RequestId) { @open.retain(it => it.request != request) }
