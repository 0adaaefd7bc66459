# Notes

## Open questions about the spec
1. **Whose gap is a gap?** Each accepted run has to keep the allowed spacing between its own first
   and last wavelengths, so another batch can't fill its hole, and a sparse spot check suspends a
   claim even if it passes. Beyond its own ends a run says nothing, and another run has to have
   measured that part of the band. Nor is a band carried from one run's end to another's start, even
   within the spacing: 400 to 700 nm and 705 to 1,105 nm give two bands at a spacing of 10 nm. So do
   runs that meet at 632.8 nm, since some one run has to span each whole nanometer. The owner may
   want all runs' points pooled, which gives wider bands, or every run to span the whole band.
2. **Does a run that only eats into the margin contradict a claim?** Here it does, as the safer
   reading. The suspension says whether the limit or just the margin was broken.
3. **Is the simplified curve a promise?** Here it's a bound on the accepted runs, but only the limit
   is promised. A run that keeps the limit and margin but leaves the curve moves the curve outward,
   with no suspension, and searches ignore the curve. No manager approves that move, it shows
   buyers the new run's worst reading plus the margin to 0.05 points, and it stays if the run is
   then excluded. The owner may count that as private run data.
4. **What should happen at 1,000 accepted runs?** Here the next run gets 409 even if it contradicts
   a published claim, and the claim stays in the catalog. The only way to make room is to exclude a
   run. The owner may want a higher limit, or a way to retire old runs.
5. **Should a search refuse a word that it doesn't know?** Here it's ignored, so a buyer who sends
   `atmost=0.1`, or `from=900&to=1000` without `_nm`, gets claims that don't meet that need. Each
   shows its real limit and band. Refusing would also turn away links with tracking parameters.

## Rules that must always hold
1. A claim that I can read or publish holds, with its margin, at every measured point in its band,
   for all accepted runs.
2. A band never crosses an unmeasured gap wider than the allowed spacing.
3. The bands that I'm offered are the widest that my limit can cover, with gaps as in question 1.
4. Once a contradicting run is saved, no buyer finds the claim, and a narrower replacement is
   drafted if any of its band is left. A claim is only suspended when it has lost its support, and
   its cause is recorded. Only a product manager publishes.
5. No run is excluded without a recorded reason, and no run or reason is ever changed or lost.
6. Buyers never see private run data.
7. A simplified curve never looks better than an accepted run.

## Other rules
- A run is accepted as it's loaded. Its points may come in any order, but can't repeat a wavelength.
- A reason, a batch's name or a coating's name needs a visible character. Spaces, control characters
  and zero-width ones don't count.
- Numbers are exact, and one with too many places is refused, not rounded. A wavelength is above 0
  and at most 100,000 nm, with 3 places. A percent has 6, and a reading may be -10 to 110, for noise.
- A reading or a spacing that's exactly at its bound passes.
- A band's ends are whole nanometers, and it's at least 1 nm wide.
- A band stops at a run's last passing point, and doesn't reach toward the failing one beside it.
- Runs over different ranges join into one band only if they meet at a whole nanometer or overlap it.
- Of two equally wide bands, the one at shorter wavelengths is chosen.
- A draft that loses its support becomes `outdated`, and gets a replacement as a published claim does.
- Excluding a run also suspends a claim, if no other run measured part of its band.
- A replacement has the same limit, margin and spacing, over the widest part that's left. There's
  none if nothing is left. Publishing it leaves the old claim suspended until a manager withdraws it.
- Excluding the contradicting run doesn't lift a suspension. A manager has to publish again.
- A simplified curve is up to 12 flat steps. Each is the worst reading plus the margin, rounded
  outward to 0.05 points but not past the limit. It only tightens if the claim is published again.
- Staff's lists go from oldest to newest. The catalog goes by coating, in no set order within one.
- A buyer's need has to be met by one claim. A claim that isn't published gets 404 from the catalog.
- A search with only `from_nm`, or only `to_nm`, asks for that one wavelength.
- A coating has one set of measuring conditions, such as angle and substrate, which go in its
  description. Its name is unique, and neither can be edited. Buyers see both once it has a published
  claim.
- A run has at most 10,000 points. Each quantity of a coating has at most 1,000 accepted runs, and
  100 draft or published claims. Past those, a write gets 409. A search for bands takes 20 limits.
- An admin can read everything, but can't change runs or claims, or disable their own account.
