# Notes

## Open questions about the spec
- **What gives way when the allowance is too small?** The battery does. The disks that keep every image
  readable stay awake, and the report names the allowance and the shortfall.
- **Does "everything current on it" include a disk's own images?** It's taken to. So an image may have
  several homes, and a disk that is the only home of a stored image never sleeps. The archive isn't
  copied to other disks to let it.
- **Is replacing a diverted version by a newer one a removal?** It's taken not to be. Only the newest
  version of an image is kept, on a home or on a stand-in.

## Rules that must always hold
1. A disk is told to sleep only when everything current on it is confirmed on a disk staying awake.
2. A waking disk never serves an outdated version, and nobody is ever given one.
3. Diverted data is removed only after its proper home confirms it.
4. Once the camera is told that a version is saved, it or a newer one is always on a disk that's awake.
5. When power is back and the faults stop, every home gets its newest version and no diverted copy is left.
6. The report tells the truth about energy, and never hides an allowance that was too small.
