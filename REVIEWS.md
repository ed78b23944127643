# Reviews

## 2027-01-07, at afc032e
Two bugs. Both cost time, and the first can cost all of it. I saw no wrong write, blame or
completion, and no panic.

I called the built Rust library, with the default options unless others are given, and tried:
- 200,000 random series of calls against a model of my own that tracks each byte and order, with
  replacements, resumes, starting over, late reports, extreme options and forged records
- 7,500 drawn downloads in simulated time, from mirrors that lie, slow down, drop connections, have
  outages or share one link, and then TCP's slow start, bursts and uneven delays by themselves
- the sample installer on a real file through a link, resumed after that file was emptied, cut
  short, overwritten or doubled, and from records that were empty or doubled
- a million checks, answered in four different orders.

### Bug 1: after one bad block, short outages keep a download from ever finishing
**Input.** The file has 1 GiB in blocks of 64 MiB. Mirror 0 is honest, and sends 1 MiB/s with a
50 ms delay. For the last 200 ms of each minute it can't be reached: the open connection breaks, new
ones are refused, and each is reported as a stall. Mirror 1 sends wrong bytes at 10 MiB/s.

**Right answer.** Complete, in about 20 minutes. Mirror 0 needs 1,083 s alone, with the same
outages. NOTES.md's rule 5 says that the download finishes while one honest mirror keeps working,
and its rule on refetches only begins a block again "if it changes hands".

**What it did.** Mirror 1 was blamed. After 24 simulated hours the status was still downloading,
with **0 bytes verified** and 81 GiB written from mirror 0, which stayed active. It's never stuck,
so the installer gets no warning. With blocks of 4 MiB, it finishes in 1,090 s.

It needs no liar. Two honest mirrors that are both out for 2 s of each minute finish in 560 s, but
verify nothing in 24 hours if the first block fails its check once. The sample installer does it
too, with real threads. One block of 8 MiB, at 1 MiB/s with 200 ms out of every 5 s, takes 9 s from
that mirror alone. Beside a liar, it was unfinished after 180 s and 106 MiB from the honest mirror.

Where mirrors with outages shared one link with a steady honest one, the worst drawn download took
36 times as long as that one alone. With the outages left out, the worst took 5 times.

**In a few calls,** with one block of 100 bytes and one mirror:
1. It delivers 0..100, which fails, and it's replaced.
2. The new mirror is asked for 0..100, delivers 0..90 and stalls.
3. It's asked for 90..100 at once, and that stalls with no byte.
4. After its rest it's asked for 0..100, though no other mirror has had the block. It should be
   asked for 90..100.

### Bug 2: a fast, distant mirror is used at a crawl if its connections begin slowly, as TCP's do
**Input.** One honest mirror of 10 MiB/s has a round trip of 300 ms, and each request opens a new
connection. The first 14,600 bytes come after 600 ms, and twice as many come in each further round
trip, until it's at full pace. Bytes are reported as they arrive, up to 16 KiB at a time, as the
sample installer does. Blocks are 1 MiB.

**Right answer.** A few minutes at most for 1 GiB, which takes 113 s with `min_request` at 256 MiB.
NOTES.md's rule 7 says that a fast mirror is used at close to its pace on a large file, and
README.md that it sends for about four fifths of its time. This one is as steady as TCP lets it be.

**What it did.** 1 GiB took **2,473 s** of simulated time, at 4% of the mirror's pace, and no
request ever reached 1.25 MiB. The sample installer, with real threads, took 157 s for 64 MiB,
against 9.6 s in one request.

There's a cliff: round trips of 200, 250, 400 and 600 ms take 244, 2,063, 3,297 and 1,586 s. At
300 ms it's about 230 to 265 s if reports are of 1,460 bytes, if each round's bytes are spread out,
or if the first byte takes three round trips.

### For the owner to decide
I saw each of these. They look deliberate, but could hurt a user.
1. **Should a spare get a try at a slow refetch?** A block of 64 MiB is being refetched at
   100 KiB/s. A spare that's put in after 60 s takes it over. One that's put in after 90 s is never
   asked, and the download takes 655 s, however fast the spare is. A test wants this, but NOTES.md
   says without exception that an untried mirror gets a try.
2. **Should a restart keep a part of a refetch?** A file that's one block of 10 GiB, saved with one
   byte of its refetch to go, resumes from byte 0. So once a file with a single hash has failed,
   it has to arrive within one run. README.md gives the rule, but not this cost.
3. **Should a resumed download refuse the earlier run's later requests and checks?** If that run
   goes on after the save, the two hand out the same numbers. Its request was accepted by the
   resumed Director, and its check completed the file there. README.md says to stop it first.
4. **Should slightly slower mirrors share a tail?** A mirror of 150 MiB/s that's throttled to
   1 MiB/s after 3 s keeps most of its range beside seven of 0.9 MiB/s. 600 MiB took 93 s, where
   sharing would need about 30. Only equal mirrors have been ruled on.
5. **Do checks in a random order need to be fast?** 1,048,576 passing checks take 0.5 s in order,
   and 41 s shuffled, as from a hash map. README.md only calls bad blocks slow.

Already settled, and still so: with whole replies, a delay of 20 s makes 1 GiB at 10 MiB/s take
5,422 s, against 152 s with a delay of 5 s.

Harmless, but worth knowing: one `plan` can order a fetch before it cancels the request that had
those bytes. No two requests overlap once all of its orders are followed.
