# Mirror Download Director

This library is for an installer in Rust that fetches one large file from mirrors of uneven speed
and honesty. It decides which mirror fetches which bytes, moves work from slow mirrors to fast ones,
and finds the mirror behind a bad block. It only calls a download complete when every byte has
passed a check. The installer does the networking, the writing and the hashing, and tells it the
time.

## Run a download

These commands build the library as a Rust crate, and run a demo that downloads 16 MiB from five
simulated mirrors: a fast one, a lying one, a stale one, a flaky one and a slow one.

```sh
stet release mirror_director.stet --lib rust -o dist/rust
cargo run --release --manifest-path hosts/rust/Cargo.toml
```

To use it in your own crate, depend on `stet_mirror_director = { path = "…/dist/rust" }`. A download
is a loop in which you ask a `Director` for orders, follow them, and report what happens. This
program runs one from two pretend mirrors, and ends by printing `Complete`.

```rust
use std::time::Instant;
use stet_mirror_director::{Director, File, Options, Order, Status};

fn main() -> Result<(), Box<dyn std::error::Error>> {
    let file = File { size: 10 << 20, block_size: 1 << 20, version: "1.4.2".into() };
    let mut director = Director::new(&file, &Options::with_defaults())?;
    director.add_mirror()?;
    director.add_mirror()?;

    let clock = Instant::now();
    while director.status()? == Status::Downloading {
        for order in director.plan(clock.elapsed().into())? {
            // These mirrors answer at once, so there's never a request to shorten or cancel.
            let Order::Fetch { request, range } = order else { continue };
            let label = "1.4.2"; // Take this from the mirror's reply.
            let receipt = director.received(&request, label, &range, clock.elapsed().into())?;
            if let Some(write) = receipt.write {
                println!("write {}..{} from mirror {}", write.start, write.end, request.mirror.0);
            }
            for check in receipt.checks {
                let passed = true; // Hash `check.block` as it is on disk.
                director.checked(&check, passed)?;
            }
        }
    }
    println!("{:?}", director.status()?);
    Ok(())
}
```

For a real installer, start from [hosts/rust/src/lib.rs](hosts/rust/src/lib.rs), which is the
demo's. It reads each request on a thread of its own, and writes to a disk.

| Call | What it does |
|-|-|
| `plan(now)` | It returns orders to fetch, shorten or cancel requests. Call it after each report, and a few times a second in between. |
| `received(request, version, range, now)` | It takes your report of some bytes, in order within their request. The receipt says which to write, which blocks to check, and whether to read on. |
| `stalled(request, now)` | It takes your report of a *stall*, which is a request that timed out, failed or ended early. You decide what counts as one. |
| `checked(check, passed)` | It takes the result of a block's check. The verdict is verified, blamed, suspected, lost or outdated. |
| `status()`, `verified_bytes()` | They say whether the file is still downloading, complete or stuck, and how far it has got. |
| `add_mirror()` | It adds a mirror, which gets one request at a time. For two connections to a server, add it twice. |
| `standing(mirror)`, `reinstate(mirror)` | They say why a mirror was set aside, and put it back to work. |
| `replace_mirror(mirror)` | It gives that number to a new mirror, at any time, and cancels the old one's request. |
| `start_over(file)` | It discards everything, and downloads another version. |
| `save()` | It returns a record of the download, as bytes for you to store, and changes nothing. |
| `Director::resume(record, file, options)` | It resumes from a record, or refuses it as damaged or as being for another file. |
| `rechecks(limit)` | It returns up to `limit` checks of blocks from before the resume, each once and lowest first. |

The Director can't see the network or the disk, so everything on this page depends on your part:
- Write only what a receipt says, in the order of the receipts, and run a receipt's checks after its
  write.
- Name the version that you want, since the library never picks one, and report each reply's own
  label. Labels are compared exactly, so map each server's own form to one label.
- Report bytes as they arrive, so that the Director can tell a mirror's delay from its pace.
- Cut the finished file to its size, since the end of a longer version may be left from before, or
  from before `start_over`.

`cargo doc` describes the options.

## Resume after a restart

Store a record every second or so. The file needn't be synced first. After a restart, make sure that
the earlier run has stopped, and then resume from the record.

```rust
use std::time::Duration;
use stet_mirror_director::{Director, File, Options, Order};

fn main() -> Result<(), Box<dyn std::error::Error>> {
    let file = File { size: 1 << 20, block_size: 1 << 16, version: "1.4.2".into() };
    let options = Options::with_defaults();
    let now = Duration::ZERO.into();

    // The earlier run gets as far as its first request, and saves.
    let mut earlier = Director::new(&file, &options)?;
    earlier.add_mirror()?;
    for order in earlier.plan(now)? {
        let Order::Fetch { request, range } = order else { continue };
        earlier.received(&request, "1.4.2", &range, now)?;
    }
    let record = earlier.save()?;

    // The next run asks for a few rechecks at a time, between `plan`'s orders.
    let mut director = Director::resume(&record, &file, &options)?;
    for check in director.rechecks(8)? {
        let passed = true; // Hash `check.block`. It fails if it lies past the end of the file.
        director.checked(&check, passed)?;
    }
    assert_eq!(director.verified_bytes()?, 256 << 10);
    Ok(())
}
```

- The bytes that had arrived are *kept*, in whole blocks or not. The exception is an unfinished
  block that has to come from a single mirror, which is begun again.
- The disk isn't trusted, so nothing counts as verified at first. Each full block needs its recheck,
  and the download won't complete unless you ask for them. Missing bytes are fetched meanwhile, and
  a partly kept block is checked when it fills.
- A bad block that holds a kept byte is *lost*. It's fetched again, and nobody is blamed or
  suspected.
- Mirrors have the same numbers, so don't add them again. Blamed ones stay blamed, suspects stay
  suspects, and the rest are active. All that was learned of their speed and their stalls is
  forgotten, and your clock may begin again at zero.
- Requests and checks that were handed out before the save are ignored.

The sample installer's `download` takes a `Records`, with a record to resume from and a function to
store new ones. It rechecks a block whenever no report is waiting.

## How it directs a download

This section explains the words that the code, the tests and the rest of this page use.
[NOTES.md](NOTES.md) has the finer rules.

**Requests suit their mirror.** A mirror's *delay* is its wait for a reply's first byte, and its
*pace* is how fast it then sends. It takes a few requests to learn both, and larger values of either
earn larger requests. So does the time that a connection loses by beginning slowly. A mirror with a
delay of up to 5 s then sends for about four fifths of its time or more.

**Fast mirrors help slow ones.** A mirror is *free* when it's active, isn't resting and has nothing
assigned. When no bytes are waiting, a free mirror may take a *tail*, which is the last part of a
slower mirror's range, or all of it. One that's new or hasn't been measured for 30 s gets a *try*:
it's given a tail on the guess that it's fast. That's how a *spare*, which is a mirror that has had
no work, comes into use.

**Mirrors that fail are set aside.** A mirror *rests* after a stall. It's *set aside*, and no longer
active, if it stalls five times in a row, gives another version's label or is blamed. You can
reinstate or replace it, and nothing else lifts blame. Another label isn't a reason for blame, and
the mirror's earlier bytes stay.

**Bad blocks are traced.** If one mirror supplied all of a bad block, it's *blamed*. If several did,
they become *suspects*. Either way the block gets a *refetch*, in which all of it has to come from a
single mirror. A *solo block*, which is a fresh block that a suspect is given to itself, has to as
well. A mirror that stalls partway through either kind *continues* where it stopped, and the block
is *reserved* for it while it rests.

**A refetch's progress is given up** when another mirror should finish the block sooner, even from
its start. Pauses aren't held against the first mirror until they add up to as long as it has been
sending on that refetch. A rest counts as a pause, and so does a crawl at under half of its average
pace.

**A replaced mirror's bytes stay,** and their checks still count. If one of those fails, the block
is fetched again, and the new mirror isn't held to account for the old one's bytes. The verdict is
then suspected, and names only the present mirrors that sent a part, so its list may be empty. It's
lost instead if the block holds a kept byte.

## What's proved

These hold for any series of calls, on a new download or a resumed one:
- The status is complete exactly when every byte has passed a check that was asked for after that
  byte was last written. `verified_bytes` is the number of bytes that have.
- A block that fills up gets a check, in the receipt that filled it. Only that check's answer, or
  `start_over`, ends the wait for it.
- A byte is only written if it came with the wanted version's label. Only `start_over` changes that
  version, and no byte from before it counts toward a complete file.
- A mirror is blamed for a bad block exactly when it supplied all of the bytes that were checked,
  and hasn't been replaced since. Nothing else marks a mirror as blamed, though a resume keeps the
  mark. A verdict only names a suspect that wrote some of the block.
- A mirror is only set aside by its own stall, its own wrong label or being blamed, and it then has
  no open request. Only `reinstate` or `replace_mirror` lifts the blame, and `standing` returns
  what's recorded.
- All of a bad block becomes missing again, and it's only checked again once a single mirror has
  written all of it. So if it fails again, that mirror is blamed, unless it has been replaced. This
  is proved up to the next resume or `start_over`.
- A write only covers missing bytes, and never one that's verified or being checked.
- A request that's over stays over, and reports on it write nothing and change nothing. An open
  one's next bytes are accepted if their label is right.
- Each missing byte is either waiting or assigned to exactly one mirror. No other byte is either.
- `plan` leaves no byte waiting while a mirror is free. It only leaves a mirror bytes with no open
  request, as with a reserved block, while that mirror rests, or while it's set aside and no other
  is free.
- A stall discards no byte that has arrived. `plan` discards none unless a mirror was free.
- The status is stuck exactly when a byte is missing and no mirror is active.
- No index or arithmetic can panic, short of a counter passing 2^63.

These hold when a mirror is replaced:
- The call is refused exactly when no mirror has that number, and then nothing changes.
- The new mirror is as if just added. The others don't change, and have the same numbers, standings
  and open requests.
- The old mirror's request is over. The new one is never blamed, or named as a suspect, for the old
  one's bytes.
- Verified bytes stay verified, and checks stay open. No byte is discarded, apart from the old
  mirror's unfinished block if that has to come from a single mirror.

These hold when a download is saved and resumed:
- A record resumes for its own file, and is refused for any other. That's proved for downloads of up
  to 2^62 requests and checks.
- A resumed download has the same mirrors, with the same ones blamed or suspected. It keeps every
  byte that had arrived and was still held, apart from unfinished blocks that have to come from a
  single mirror.
- No bytes that are given as a record make `resume` panic.
- No byte has passed a check when a download is resumed, so completion takes a new one for each.
- Each wholly kept block is given its recheck once, lowest first, and as many at a time as you ask.
- A failed check is lost exactly when its block holds a byte from before the resume, and every
  mirror is then left as it was.
- A kept byte is never waiting or assigned, until its own block is lost or you start over.

The proofs stop here:
- They can't see the disk. "Written" means that a receipt said to write it, and "passed" that you
  said so. A kept byte is taken to be of the record's version. If the disk has changed since, as
  when the earlier run started over after saving, only your checks can tell.
- They cover one run at a time. If the earlier run goes on after its save, its checks can pass for
  the resumed one's, and complete the file.
- "Open request" means one on the Director's own list. That `plan`'s orders and a receipt's
  `wants_more` keep your requests in step with that list is only tested.
- They take the Director's word for which blocks have to come from a single mirror. A failed block
  is proved to be one. That ordinary blocks aren't, so that their unfinished parts survive a split,
  a replacement or a resume, is only tested.

Three things are checked on every call, and not proved: a mirror id that the Director has stored is
valid, a mirror that should have bytes assigned has some, and a scheduled byte is within the file.
If a bug broke one of these, the call would panic.

## What's only tested

- A download finishes, and does so in good time. That covers all sizing, splitting and resting, and
  the rule for giving up a refetch's progress.
- A verdict names every suspect, and only those are treated as suspects.
- A stall ends its request, and a wrong label or enough stalls set a mirror aside.
- A damaged record is refused.
- After a resume, requests and checks from before the save are over, and a refetch still comes from
  a single mirror.
- The sample installer works with real threads, and the examples on this page run.

Besides going through each rule call by call, the tests do these things:
- They compare random reports, replacements, restarts that lose writes, and small downloads with an
  installer that tracks each byte.
- They cut a record short, add to it and change each byte, with and without mending its checksum.
- They time new downloads and lost files against the time that their bytes need. The mirrors are
  steady, with drawn paces, delays, blocks and sizes of report, or their connections begin slowly.
- They time refetches from up to eight mirrors that pause, are out or die, and spares that join late
  or recover beside a throttled mirror.
- They time downloads of real sizes in which one mirror is honest, and up to eight others go silent,
  trickle, crawl, lie or cut blocks short, with and without reported stalls.
- They time downloads beside mirrors that drop their connections, or whose fault changes partway.

## Limits

### Bad mirrors and outages
- Bad mirrors can cost time. In nine of ten drawn downloads it took under 1.5 times as long as the
  honest mirror alone plus 30 s, and in the worst of 20,000 it took 9 times that. The slow cases
  have a block that's most of the file, or an honest mirror that takes seconds to answer, which only
  gets a try every 30 s until it's given long enough. In those downloads the honest mirror is
  steady. If it has short outages too, the worst cases are much slower.
- Beside a mirror that trickles, no finish is promised from one that drops every connection. That
  includes one whose outages come too often for it to finish a request. If replies are reported
  whole, such a mirror can be set aside even when it's alone, since no byte is reported between its
  stalls.
- A network outage of 16 s can set every mirror aside, if its failures are reported at once. The
  status is then stuck until you reinstate them.

### Delays and tails
- A delay of more than 5 s earns the same requests as 5 s, and no request that a mirror earns is
  larger than `max_request`. Either can leave it sending for less than four fifths of its time.
- A mirror has no work between a reply's last byte and your report of it.
- Equal or slightly slower mirrors don't share a tail, apart from their tries. They can be left with
  no work while a throttled mirror finishes a large request.

### Refetches
- A pause looks just like a mirror that has died. So one that goes silent after a minute of sending
  holds the block up for another minute. If you report its stalls, it loses the block sooner, once
  they've set it aside.
- Mirrors that pause for longer than they've sent, as early in a refetch or on a link that's down
  for half the time, can still take the block from each other.
- A new mirror needn't get a try at a refetch that's well under way, which is one that needs less
  than eight times as long as it has been sending.
- A try may discard a refetch that isn't well under way, and a dead spare's tries count among those
  that can. Each spare gets a try every 30 s, so a very long refetch can be begun many times: one
  block that takes one mirror 1,024 s takes eight equal ones 2,106 s.
- A request is one range, so bad blocks that lie apart are fetched one request each.

### Replies that are reported whole
A reply that's reported whole doesn't show where its delay ended. So a reply of `min_request` or
less is taken as all delay, up to 5 s, and a larger one can only shorten that. A refetch of one
block counts as such a small reply while more are waiting, or if its mirror's delay isn't known yet.
A distant mirror therefore still earns large requests, with three limits:
- A mirror that's really slow looks distant too. It gets requests of up to about five times
  `min_request` (1.25 MiB), or five blocks after such a refetch, which can take it 25 s.
- Any delay beyond 5 s is taken for slowness, so by 20 s a fast mirror may be used at a crawl. A
  delay that grows is too, unless that brings the requests down to `min_request`.
- A reply that's under way looks like silence, so near the end a free mirror may take its range and
  begin it again. Among many slow mirrors, that has made a small file take twenty times as long.

Replies that are reported in pieces larger than `min_request` have these limits too. So does a
mirror that's so fast that a reply of `min_request` arrives in one report.

### Resuming
- The earlier run has to be stopped first. The Director can't stop another run from writing over a
  block that it has verified, or tell that run's later requests and checks from its own.
- A resume begins an unfinished refetch again, so a block that has failed has to arrive within one
  run.
- A record has a checksum against accidents. It isn't a signature.
- The sample installer hashes on the thread that writes, so a very large block holds up the mirrors
  and the next record while it's being checked.

### CPU and memory
- Memory depends on the work in flight, and not on the file's size. Directing 1 TiB in 1 MiB blocks
  from 16 mirrors takes about half a second of CPU. Replacing a mirror after each MiB, a million
  times in all, brings that to about 3 s.
- The cost of separate bad blocks that are all waiting at once is quadratic: 50,000 take about a
  second.
- Very many checks are slow if they're answered in a random order. A million take about 40 s.
- Near the end of a download, `plan` compares each free mirror with each busy one. That takes 6 µs
  with 16 mirrors, 0.2 ms with 100, and 25 ms with 1,000.
- A record grows with the mirrors and the gaps. Halfway through that 1 TiB it's under 300 bytes, and
  saving, resuming and taking ten rechecks need 0.1 ms together. Directing all 1,048,576 rechecks
  takes about a second. If every other block is lost, the record is 13 MB, and takes 0.2 s to save
  or resume.
