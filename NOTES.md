# Notes

## Open questions about the spec
1. **Whose gap is a gap?** Each accepted run has to keep the allowed spacing between its own first
   and last wavelengths, so another batch can't fill its hole, and a sparse spot check suspends a
   claim even if it passes. Beyond its own ends a run says nothing, and another run has to have
   measured that part of the band. The owner may want every run to span the whole band instead.
2. **Does a run that only eats into the margin contradict a claim?** Here it does, as the safer
   reading. The suspension says whether the limit or just the margin was broken.
3. **Is the simplified curve a promise?** Here it's a bound on the accepted runs, but only the limit
   is promised. A run that keeps the limit and margin but leaves the curve moves the curve outward,
   with no suspension, and searches ignore the curve.

## Rules that must always hold
1. A claim that I can read or publish holds, with its margin, at every measured point in its band,
   for all accepted runs.
2. A band never crosses an unmeasured gap wider than the allowed spacing.
3. The bands that I'm offered are the widest that my limit can cover.
4. Once a contradicting run is saved, no buyer finds the claim, and a narrower replacement is
   drafted if any of its band is left. Only a product manager publishes.
5. No run is excluded without a recorded reason, and no run or reason is ever changed or lost.
6. Buyers never see private run data.
7. A simplified curve never looks better than an accepted run.
