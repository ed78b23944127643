# Notes

## Open questions
- **Which version is the right one?** SPEC.md doesn't say. The installer names it, since its block
  checks only fit one version. The library never picks a version by itself, as a stale mirror that
  answered first, or a stale majority, would then decide.
- **What follows from blame?** SPEC.md doesn't say. One bad block sets a mirror aside, and the
  installer may put it back to work.

## Rules that must always hold
1. I'm only told that the file is complete when every byte of it has passed a check since it was
   last written.
2. My file never combines bytes from different versions.
3. A mirror is only blamed for a bad block if it supplied that whole block.
4. A late or repeated delivery never overwrites bytes that I already have.
5. No byte is forgotten, and no byte is assigned to two mirrors at once. While one honest mirror
   keeps working, the download finishes.
6. A block that failed its check is fetched again from a single mirror.
