# Notes

## Open questions
None.

## Rules that must always hold
1. I'm only told that the file is complete when every byte of it has passed a check since it was
   last written, and since the download was last resumed.
2. My file never combines bytes from different versions, even across a resume.
3. A mirror is only blamed for a bad block if it supplied that whole block, and none is blamed or
   suspected for a block that holds a kept byte.
4. A late or repeated delivery never overwrites bytes that I already have.
5. No byte is forgotten, and no byte is assigned to two mirrors at once. While one honest mirror
   keeps working, even with short outages, the download finishes.
6. A block that failed its check is fetched again from a single mirror.
7. A fast, steady mirror is used at close to its pace on a large file, even if it takes seconds to
   answer, its connections begin slowly, or the bytes are refetches.
8. A kept byte is only fetched again if its block fails, or I start over.
9. No bytes that I give as a record cause a panic.
10. A mirror that replaces another is a different mirror, though it has the same number. Nothing
    that the old one sends afterward is written, or changes how the new one stands. Replacing a
    mirror never undoes a verified block, or changes another mirror's standing or open request.

## Other rules that a user would notice
README.md explains the words. The numbers are the defaults in `Options`, except for the 30 s and the
rules on start-up, tries and losses.

### Sizing requests
- A mirror's delay is measured on its latest reply. Its *start-up* is that delay, and the time that
  the reply then lost by beginning slowly. Together they count as 13 times the wait for that reply's
  first bytes at most.
- The wait for a reply that then stalls counts against its mirror's pace.
- A mirror's first request is 256 KiB. Later ones hold 2 s of sending at its recent pace, or five
  times its start-up if that's longer, from 256 KiB to 256 MiB. One may be shorter, to end with a
  gap, or with a block if it still holds four times the start-up.
- A mirror is given the first gap that holds four times its start-up or all of its request, or else
  the longest. One with a loss is given the first gap of any size.
- A refetch is whole blocks that lie side by side, and at least one, whatever the mirror's pace.
  It's rounded up if it would hold less than four times the start-up, as far as 256 MiB allows.

### Stalls and losses
- A mirror rests for 1 s after a stall, and twice as long after each further one in a row. A new
  byte ends the row, and so does the beginning of a try.
- A mirror has a *loss* each time a whole range is taken from it, or a stall makes it give one up.
  Up to six count, and finishing a range clears them.
- When there isn't work for every free mirror, it goes first to those with the fewest losses. Among
  equals it goes to suspects, and then to the fastest, but those with six take turns.

### Tails and tries
- A free mirror takes a tail of the range that would finish last, if it's faster and that saves
  500 ms or more, allowing for both mirrors' delays. It's faster if its pace is higher, or if it
  could fetch all of that range sooner. The saving is that of the taker's whole share, though it's
  given no more at once than its pace has earned.
- A request isn't split in its first 500 ms. That doubles for each whole range that was taken from
  its mirror, or from the one that would take it, or for each of that one's losses, whichever is
  most. A first byte gets no longer than that.
- A try takes two tails, and one more for each that raises the mirror's pace by a quarter. After the
  first, it's only given one that saves time at the pace that it has shown.

### Refetches and solo blocks
- Other mirrors leave a refetch to the suspects while there's other work. Each suspect's next job is
  a refetch or a solo block, if any is left.
- The two are treated alike when they're unfinished. A mirror continues at once after its first
  stall. After further ones, just that block is reserved for it, and it continues after each rest.
  If stalls set it aside, the block stays reserved until another mirror is free. The block is begun
  again, from a single mirror, if it changes hands, if its mirror is blamed, is replaced or gives
  another label, or if the download is resumed.

### Other calls
- `start_over` reinstates the mirrors that had another version, but not blamed or unresponsive ones.
- A time that's earlier than one already seen counts as that later one.
- A record with a right checksum is still damaged if no download could have written it: its ranges
  don't fit its file, or it has counted more than 2^62 requests or checks.
- A resumed download can be stuck with rechecks left. They can still be taken and answered.

### The sample installer
- It knows mirrors by their places in its list. On resuming, it adds those that the record lacks,
  and one that only the record has counts as refusing every connection.
- It also hands over a record when a disk error ends it. If the record that it's to resume from is
  refused, it returns that error, and hands over none.
