# Notes

## Open questions
None.

## Rules that must always hold
1. I'm only told that the file is complete when every byte of it has passed a check since it was
   last written, and since the download was last resumed.
2. My file never combines bytes from different versions, even across a resume.
3. A mirror is only blamed for a bad block if it supplied that whole block. One that replaces
   another is a different mirror, though it has the same number.
4. A late or repeated delivery never overwrites bytes that I already have.
5. No byte is forgotten, and no byte is assigned to two mirrors at once. While one honest mirror
   keeps working, even with short outages, the download finishes.
6. A block that failed its check is fetched again from a single mirror.
7. A fast, steady mirror is used at close to its pace on a large file, even if it takes seconds to
   answer, its connections begin slowly, or the bytes are refetches.
8. No mirror is blamed or suspected for a block that holds a byte from before the resume.
9. A kept byte is only fetched again if its block fails, or I start over.
10. No bytes that I give as a record cause a panic.
11. Nothing that a mirror sends after I've replaced it is written, or changes how the new one
    stands.
12. Replacing a mirror never undoes a verified block, or changes another mirror's standing or open
    request.

## Other rules that a user would notice
The numbers are the defaults in `Options`, except for the 30 s and the rules on start-up, tries and
losses.
- The installer names the version, and the library never picks one by itself.
- One blamed block sets a mirror aside until the installer reinstates or replaces it.
- A mirror has one request at a time. To open two connections to a server, add it twice.
- A mirror's first request is 256 KiB. Later ones hold 2 s of sending at its recent pace, or five
  times its start-up if that's longer, from 256 KiB to 256 MiB. One may be shorter, to end with a
  gap, or with a block if it still holds four times the start-up.
- A mirror is given the first gap that holds four times its start-up or all of its request, or
  else the longest. One with a loss is given the first gap of any size.
- A mirror's delay is its latest wait for a reply's first byte. One of more than 5 s earns the same
  requests as 5 s. README.md has the rule for a reply that's reported whole.
- A mirror's start-up is its delay, and the time that its latest reply then lost by beginning
  slowly. Together they count as 13 times the wait for that reply's first bytes at most.
- The wait for a reply that then stalls counts against its mirror's pace.
- Ranges are only split once there's nothing else to assign. An idle mirror then takes a tail of
  the range that would finish last, if it's faster and that saves 500 ms or more, allowing for both
  mirrors' delays. It's faster if its pace is higher, or if it could fetch all of that range sooner.
  Equal mirrors don't share a tail, so some can stand idle at the end. The saving is that of the
  taker's whole share, though it's given no more at once than its pace has earned.
- A mirror has a loss each time a whole range is taken from it, or a stall makes it give one up.
  Up to six count, and finishing a range clears its record.
- A request isn't split in its first 500 ms. That doubles for each whole range that was taken from
  its mirror, or from the one that would take it, or for each of that one's losses, whichever is
  most. A first byte gets no longer than that.
- When there isn't work for every idle mirror, it goes first to those with the fewest losses.
  Among equals it goes to suspects, and then to the fastest, but those with six take turns.
- A mirror that's untried, or has been idle for 30 s, is assumed to be faster, so that it gets a
  try. That takes two tails, and one more for each that raises its pace by a quarter. After the
  first, it's only given one that saves time at the pace that it has shown.
- A mirror rests for 1 s after a stall, and twice as long after each further one. Five in a row,
  with no new byte between them, set it aside. A try after 30 s of idleness begins a new row. The
  installer decides what counts as a stall.
- A mirror that gives another label is set aside but not blamed, and its earlier bytes are kept.
  Labels are compared exactly, so the installer has to map each server's own form to one label.
- When a block from several mirrors fails, they all become suspects. Others leave the refetch to
  them while there's other work. Each suspect's next job is whole blocks from it alone, if any are
  left.
- Nobody answers for a replaced mirror's bytes. If a block that holds some fails, the other mirrors
  that supplied it become suspects. The new mirror is only one of those if it sent a part itself.
- A refetch is whole blocks that lie side by side, and at least one, whatever the mirror's pace.
  It's rounded up if it would hold less than four times the start-up, as far as 256 MiB allows.
- If a refetch is cut off within a block, the same mirror resumes it at once. After further stalls,
  that mirror keeps just that block, and goes on with it after each rest.
- A refetch's unfinished block is begun again if it changes hands, or if its mirror is blamed or
  gives another label. One that stalls have set aside keeps it until another mirror is free.
  README.md has the rule for when it's taken from an active one. A block that a suspect has to
  itself is treated the same way.
- `start_over` reinstates the mirrors that had another version, but not blamed or unresponsive ones.
- A time that's earlier than one already seen counts as that later one.
- A suspect's unfinished block of its own is saved like a refetch: it's begun again, from a single
  mirror.
- A record with a right checksum is still damaged if no download could have written it: its ranges
  don't fit its file, or it has counted more than 2^62 requests or checks.
- A resumed download with missing bytes and no active mirror is stuck, even with rechecks left. They
  can still be taken and answered.
- The sample installer knows mirrors by their places in its list. On resuming, it adds those that
  the record lacks, and one that only the record has counts as refusing every connection.
- The sample installer also hands over a record when a disk error ends it. If the record that it's
  to start from is refused, it returns that error, and hands over none.
