# Notes

## Open questions about the spec
- **What should a flood fill of open ground do?** The map is endless, so it would never finish. It's
  refused, and changes nothing.
- **Is the most wasteful region the one with the most wasted bytes, or the largest share?** We go by
  bytes, since that's what tidying gives back.
- **Who starts the tidying between sessions?** A session does as it ends, and `tidy` does on demand.
- **Should a stroke have a largest size?** The spec gives none, so there's none. A mistyped corner
  can ask for more memory or disk than the machine has. The map is then left as it was.

## Rules that must always hold
1. **A stroke lands whole.** It appears in every region that it crosses, or in none.
2. **A stroke that I was told had landed is never lost.** After a kill, any area prints as it was
   after the last complete stroke.
3. **My saved map is never written over.** Space that holds a live patch or directory isn't reused
   until its replacement is safely committed, and nothing points to a patch before it's on the disk.
4. **A stroke changes just the cells that I asked for,** and rewrites just the patches that changed.
5. **Tidying changes no cell.**
6. **Tidying takes the most wasteful region first.**
7. **A damaged file is reported,** and never shown to me as if it were my map.
