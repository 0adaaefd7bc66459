# Reviews

## 2027-01-09, after round ends (afab863)
**No bug found.**

Tried on the built server:
- 210,000 random requests over 3,500 coatings, against a model written for this review: bands,
  rounding, drafts, averages, causes, replacements, curves and figures. They had both sides of a
  limit, both ends of the spectrum, ties, noise and restarts. In 11 sets of figures the model named
  another of several equal points. In the six that I read, a better point made the model's
  unnecessary, so the program was right.
- Odd numbers and names, unknown or repeated fields and parameters, each role and a stranger, a
  disabled account, and retries with one key, at once and after a restart.
- Publishing while two runs contradict the draft, 120 drafts at once against the quota, kills while
  busy, a second server on the same data, and a data file cut in half, which it refuses to open.
- 1,304 claims saved by the version from before runs were pooled. They read back the same, and stay
  right through later runs and exclusions.
- 30,000 published claims among 59,900, 133 staff, 10,000 runs with uneven wavelengths, one series of
  120 million points, and README.md's example.

### For the owner to decide
Each of these follows NOTES.md or README.md, but could hurt a user. Claims are for at most 0.5, with
a margin of 0.1 and a spacing of 10 nm, from a run that reads 0.2 from 400 to 700 nm.

1. **A coarse run can fail all around a band and leave it on sale.** Publish 510 to 540 nm, and load
   a batch that reads 4 every 50 nm from 400 to 700. The claim stays published, with no flag, since
   no point is in the band and none are close. Should failing neighbors on both sides flag it?
2. **A run that's 1 nm short of a band escapes its average.** Publish 400 to 700 nm with an average
   of 0.3, and load a batch that reads 0.39 from 401 to 700. The claim stays published, with no flag.
   Should staff be told of a run that nearly spans a band and would fail?
3. **A limit copied from the figures can publish an exact reading.** With a margin of 0, a worst
   reading of 0.213457 gives that limit, and the catalog shows it to all six places. NOTES.md accepts
   this for an average, and doesn't mention the limit.
4. **An excluded run still shows in the curve.** Load 0.387 at 550 nm, and exclude it for dust. Two
   public steps stay at 0.5, up from 0.3. A published claim can't be published again, so the way back
   is a new claim, with a new id.
5. **A very large series can't get a new draft.** With 12,000 runs of 10,000 points, a draft with an
   average got 422 `over_cpu`, and publishing a replacement took 1.9 s of its 2. With 9,000 runs both
   a draft and a publication passed. A contradicting run was still taken, in 7 s.
6. **A replacement can have ends that aren't round,** as NOTES.md's open question says. With a
   `round_to_nm` of 10, it was 443 to 457 nm, and still showed the 10.
