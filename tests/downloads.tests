// Runs whole downloads in simulated time, from mirrors of uneven speed and honesty.

import /src/byte_set { Range }
import /src/file { File }
import /src/history { MirrorId }
import /src/options { Options }
import ./installer { Installer }

type Habit = honest | lies | stale | drops_every_third_byte | never_answers | slows_down

// The installer ticks four times a second, and gives up on a request that's silent for a minute.
const tick = 250ms
const timeout = 60s

type BytesPerTick = Int where 1 <= it <= 20
type Ticks = Int where 0 <= it <= 20
type Small = Int where 1 <= it <= 40

data Server { habit: Habit = :honest, pace: BytesPerTick, delay: Ticks = 0 }

fn serve(edit installer: Installer, servers: [Server]) {
  for open in copy installer.open {
    server = servers[Int(open.request.mirror)]
    age = installer.now - open.opened
    if age <= tick * server.delay { continue }

    size = match server.habit {
      :honest | :lies | :stale => server.pace
      :drops_every_third_byte => 1
      :never_answers => 0
      :slows_down => if installer.now < 3s { server.pace } else { Int(age.ms() % 20_000 == 0) }
    }

    if size > 0 {
      version = if server.habit is :stale { "v0" } else { "v1" }
      range = Range { start: open.next, end: open.next + size }
      installer.receive(open.request, version, range, is_good: server.habit is not :lies)
    }

    is_dropped = server.habit is :drops_every_third_byte and open.sent == 2
    if is_dropped or (server.habit is :never_answers and age >= timeout) {
      installer.stall(open.request)
    }
  }
}

fn download(size: Size, block_size: Small, servers: [Server]) -> Installer {
  options = Options { min_request: 4, max_request: 200 }
  var installer = Installer(File { size, block_size, version: "v1" }, options, servers.size)
  installer.plan()
  while installer.director.status() == :downloading and installer.now < 1h {
    installer.now += tick
    serve(edit installer, servers)
    installer.answer_all()
    installer.plan()
  }

  liars =
    List.filled_by(servers.size, i => MirrorId(i)).filter(id => servers[Int(id)].habit is :lies)
  expect installer.ended_well(liars)
  installer
}

test "a download finishes if one mirror tells the truth and keeps going" (
  others: [Server; 3],
  pace: BytesPerTick,
  delay: Ticks,
  is_flaky: Bool,
  size: u8,
  block_size: Small,
) {
  var servers = copy others[..]
  habit: Habit = if is_flaky { :drops_every_third_byte } else { :honest }
  servers.insert(size % 4, Server { habit, pace, delay })
  _ = download(size, block_size, servers)
}

test "the paces of uneven mirrors add up" {
  // Together they deliver 104 bytes a second.
  servers = [Server { pace: 1 }, Server { pace: 20 }, Server { pace: 5 }]
  expect download(2080, each(1, 16, 40), servers).now <= 22s
}

test "a mirror that slows down or never answers hardly delays the end" {
  alone = download(400, 16, [Server { pace: 10 }]).now
  servers = [Server { habit: each(:slows_down, :never_answers), pace: 20 }, Server { pace: 10 }]
  expect download(400, 16, servers).now <= alone + 500ms
}

test "a liar whose requests are smaller than a block is found" {
  servers = [Server { habit: :lies, pace: 1 }, Server { pace: 10 }]
  expect download(2000, 40, servers).blamed == [MirrorId(0)]
}

test "mirrors that are slow to answer don't take the last range from each other forever" {
  servers = [Server { pace: 20, delay: 20 }; 3]
  expect download(4, 4, servers).now <= 60s
}
