# Reviews

Each review describes the code at its own commit. Bugs 1 to 5 have since been fixed, and the owner
has settled the questions as they stood. README.md gives the limits that remain.

## 2027-01-07, at afc032e
Two bugs. Both cost time, and the first can cost all of it. I saw no wrong write, blame or
completion, and no panic.

I called the built Rust library, with the default options unless others are given, and tried:
- 200,000 random series of calls against a model of my own that tracks each byte and order, with
  replacements, resumes, starting over, late reports, extreme options and forged records
- 7,500 drawn downloads in simulated time, from mirrors that lie, slow down, drop connections, have
  outages or share one link, and then TCP's slow start, bursts and uneven delays by themselves
- the sample installer on a real file through a link, resumed after that file was emptied, cut
  short, overwritten or doubled, and from records that were empty or doubled
- a million checks, answered in four different orders.

### Bug 1: after one bad block, short outages keep a download from ever finishing
**Input.** The file has 1 GiB in blocks of 64 MiB. Mirror 0 is honest, and sends 1 MiB/s with a
50 ms delay. For the last 200 ms of each minute it can't be reached: the open connection breaks, new
ones are refused, and each is reported as a stall. Mirror 1 sends wrong bytes at 10 MiB/s.

**Right answer.** Complete, in about 20 minutes. Mirror 0 needs 1,083 s alone, with the same
outages. NOTES.md's rule 5 says that the download finishes while one honest mirror keeps working,
and its rule on refetches only begins a block again "if it changes hands".

**What it did.** Mirror 1 was blamed. After 24 simulated hours the status was still downloading,
with **0 bytes verified** and 81 GiB written from mirror 0, which stayed active. It's never stuck,
so the installer gets no warning. With blocks of 4 MiB, it finishes in 1,090 s.

It needs no liar. Two honest mirrors that are both out for 2 s of each minute finish in 560 s, but
verify nothing in 24 hours if the first block fails its check once. The sample installer does it
too, with real threads. One block of 8 MiB, at 1 MiB/s with 200 ms out of every 5 s, takes 9 s from
that mirror alone. Beside a liar, it was unfinished after 180 s and 106 MiB from the honest mirror.

Where mirrors with outages shared one link with a steady honest one, the worst drawn download took
36 times as long as that one alone. With the outages left out, the worst took 5 times.

**In a few calls,** with one block of 100 bytes and one mirror:
1. It delivers 0..100, which fails, and it's replaced.
2. The new mirror is asked for 0..100, delivers 0..90 and stalls.
3. It's asked for 90..100 at once, and that stalls with no byte.
4. After its rest it's asked for 0..100, though no other mirror has had the block. It should be
   asked for 90..100.

### Bug 2: a fast, distant mirror is used at a crawl if its connections begin slowly, as TCP's do
**Input.** One honest mirror of 10 MiB/s has a round trip of 300 ms, and each request opens a new
connection. The first 14,600 bytes come after 600 ms, and twice as many come in each further round
trip, until it's at full pace. Bytes are reported as they arrive, up to 16 KiB at a time, as the
sample installer does. Blocks are 1 MiB.

**Right answer.** A few minutes at most for 1 GiB, which takes 113 s with `min_request` at 256 MiB.
NOTES.md's rule 7 says that a fast mirror is used at close to its pace on a large file, and
README.md that it sends for about four fifths of its time. This one is as steady as TCP lets it be.

**What it did.** 1 GiB took **2,473 s** of simulated time, at 4% of the mirror's pace, and no
request ever reached 1.25 MiB. The sample installer, with real threads, took 157 s for 64 MiB,
against 9.6 s in one request.

There's a cliff: round trips of 200, 250, 400 and 600 ms take 244, 2,063, 3,297 and 1,586 s. At
300 ms it's about 230 to 265 s if reports are of 1,460 bytes, if each round's bytes are spread out,
or if the first byte takes three round trips.

### For the owner to decide
I saw each of these. They look deliberate, but could hurt a user.
1. **Should a spare get a try at a slow refetch?** A block of 64 MiB is being refetched at
   100 KiB/s. A spare that's put in after 60 s takes it over. One that's put in after 90 s is never
   asked, and the download takes 655 s, however fast the spare is. A test wants this, but NOTES.md
   says without exception that an untried mirror gets a try.
2. **Should a restart keep a part of a refetch?** A file that's one block of 10 GiB, saved with one
   byte of its refetch to go, resumes from byte 0. So once a file with a single hash has failed,
   it has to arrive within one run. README.md gives the rule, but not this cost.
3. **Should a resumed download refuse the earlier run's later requests and checks?** If that run
   goes on after the save, the two hand out the same numbers. Its request was accepted by the
   resumed Director, and its check completed the file there. README.md says to stop it first.
4. **Should slightly slower mirrors share a tail?** A mirror of 150 MiB/s that's throttled to
   1 MiB/s after 3 s keeps most of its range beside seven of 0.9 MiB/s. 600 MiB took 93 s, where
   sharing would need about 30. Only equal mirrors have been ruled on.
5. **Do checks in a random order need to be fast?** 1,048,576 passing checks take 0.5 s in order,
   and 41 s shuffled, as from a hash map. README.md only calls bad blocks slow.

Already settled, and still so: with whole replies, a delay of 20 s makes 1 GiB at 10 MiB/s take
5,422 s, against 152 s with a delay of 5 s.

Harmless, but worth knowing: one `plan` can order a fetch before it cancels the request that had
those bytes. No two requests overlap once all of its orders are followed.

## 2027-01-07, a second review, at 392448e
Three more bugs, all of which cost time. I saw no panic, and no completion with a bad byte. The code
hasn't changed, so bugs 1 and 2 stand, and I didn't try them again.

I called the built Rust library, with the default options unless others are given. Times are
simulated, with a report every 10 ms, unless they're the sample installer's. I tried:
- spares that join late, resumes that lose much of the file, links that pause without a stall, and
  up to 32 mirrors beside one refetch
- 10,000 drawn downloads, with late checks, late mirrors, lost files, drawn options, or up to 15
  mirrors that share a fault
- 100,000 Directors at once, Directors that are passed between threads, one that eight threads
  share, and labels that are empty, hold a NUL or have 1 MiB. Nothing failed, and memory didn't grow
  with use.

### Bug 3: a fast spare is never tried beside a slow range, unless that's under 512 KiB/s
**Input.** The file has 600 MiB in blocks of 1 MiB. Mirror 0 sends 150 MiB/s for 3 s, and is then
throttled to 600 KiB/s. At 10 s, a mirror of 100 MiB/s is added, or replaces a dead one. Both are
honest, and have a 50 ms delay.

**Right answer.** Complete in about 20 s. SPEC.md gives the tail of a slow range to a faster mirror,
and NOTES.md says that an untried one "is assumed to be faster, so that it gets a try".

**What it did.** It took **328 s**, and the spare was never asked for a byte. If mirror 0 is
throttled further, to 500 KiB/s, it takes 18.5 s. Unlike the first review's question 1, no block has
failed, and a try would discard nothing.

A mirror that refused connections for the first 6 s is never asked again either, however long it's
idle. The sample installer shows that with real threads: 185 MiB, from a mirror of 50 MiB/s that's
throttled after 3 s, took 80 s at 600 KiB/s, and 32 s at 400 KiB/s.

**In a few calls,** with 200 MiB in blocks of 1 MiB:
1. Mirror 0 delivers its first request whole, at 1 ms, and is asked for all the rest.
2. It reports 1 MiB each second, with a `plan` after each report. Mirror 1 is added at 10 s.
3. By 100 s, with 100 s still to go, there has been no order. Mirror 1 should have had a tail.

### Bug 4: when the link pauses, equal mirrors take a nearly finished refetch from each other
**Input.** The file has 1 GiB in blocks of 64 MiB. It's resumed with every byte kept, and the first
block is lost. The mirrors are honest, and each sends 1 MiB/s with a 50 ms delay. For the last 5 s
of each minute nothing arrives from any of them, as on poor Wi-Fi. No connection breaks, and no
stall is reported.

**Right answer.** About 70 s. One of these mirrors alone takes 69 s, with the same pauses. NOTES.md
only moves a range to a mirror that's faster, and none of these is.

**What it did.** With two mirrors it took **789 s**, with four 1,029 s, and with eight **1,749 s**,
writing 1.6 GiB for the one block. At 59 s, with 54 of its 64 MiB written, the request is canceled
and the other mirror begins at byte 0. That happens again at 119 s, and so on. Unlike in bug 1,
nothing stalls and the block does change hands, so mending that one may leave this.

The sample installer does it too. With four such mirrors, a pause of 3 s in every 20 s, and one
block of 32 MiB that fails once, two runs took 235 and 335 s. The bytes need about 50 s.

### Bug 5: a distant mirror crawls through a lost file, if each block arrives in one report
**Input.** The file has 1 GiB in blocks of 1 MiB. It's saved when it's complete, deleted, and
resumed, so every recheck fails. One honest mirror sends 10 MiB/s with a delay of 1 s, and its
replies are reported whole.

**Right answer.** About 132 s, which the same download takes from new. That's NOTES.md's rule 7.
README.md says that with whole replies "a distant mirror still earns large requests", and none of
its three limits fits a fast mirror with a steady delay of 1 s.

**What it did.** It took **1,126 s**, in 1,024 requests of one block each. With a delay of 3 s it
took **3,174 s**, against 141 s from new. There's a cliff: 0.9 s takes 201 s.

A record from 90% takes as long if rechecks are answered before the first `plan`, as in README.md's
example, but 133 s if `plan` comes first. It needs no whole replies: a mirror of 110 MiB/s that's
reported every 10 ms took 1,034 s, against 18 s from new. Reports of 16 KiB, like the sample
installer's, avoid it, and so do blocks of 256 KiB.

### For the owner to decide
I saw each of these. They look deliberate, but could hurt a user.
1. **Should a mirror that was just tried get to discard a refetch again?** With no pause or fault,
   idle mirrors keep taking a steady refetch on a guess. One lost block of 1 GiB at 1 MiB/s takes
   1,024 s from one mirror, 2,106 s from eight equal ones, and 5,118 s from 32.
2. **Does a mirror that drops every connection count as working, in rule 5?** One that's cut off
   after each 16 KiB fetches 4 MiB in 275 s alone, and in 2,451 s beside a mirror that sends a byte
   a second. If it's cut off after 4 KiB, that's 1,094 s alone, and unfinished after 24 hours.
3. **Should 16 s without a network end a download?** If connections are refused at once, eight
   healthy mirrors are all set aside at 15 s, and it's stuck. Raising `max_stalls` avoids that, but
   rests have no limit: after an outage of 35 minutes, the next try is 33 minutes later.
