# Notes

## Open questions about the spec
1. **Does a published step move when an exclusion leaves it with no point?** The claim can stand,
   on close points of two other runs. Here the step moves out to the limit, as it would be drawn, so
   that buyers aren't shown a height that only an excluded run measured. It stays there if the run is
   accepted again. The owner may want an exclusion to leave every curve as it is.

## Rules that must always hold
1. A claim that I can read or publish holds, with its margin, at every measured point in its band,
   for all accepted runs.
2. No band holds a failing point of an accepted run, or crosses a stretch wider than its spacing that
   no accepted run measured.
3. The bands that I'm offered are the widest that my limit can cover. Loading a run whose points all
   pass never suspends a claim or narrows an offered band.
4. Once a contradicting run is saved, no buyer finds the claim, and a narrower replacement is
   drafted if any of its band is left. A claim is only suspended when it has lost its support, and
   its cause is recorded. Only a product manager publishes.
5. No run is excluded without a recorded reason, and no run or reason is ever changed or lost.
6. Buyers never see private run data.
7. A simplified curve never looks better than an accepted run.
8. A valid run is never refused because of how many came before it.

## Other rules
- A run is accepted as it's loaded. Its points may come in any order, but can't repeat a wavelength.
- A reason, a batch's name or a coating's name needs a visible character. Spaces, control characters
  and zero-width ones don't count.
- Numbers are exact, and one with too many places is refused, not rounded. A wavelength is above 0
  and at most 100,000 nm, with 3 places. A percent has 6, and a reading may be -10 to 110, for noise.
- A reading or a spacing that's exactly at its bound passes.
- A band's ends are whole nanometers, and it's at least 1 nm wide.
- Two points are *close* if they're at most the spacing apart, and a point *passes* if it keeps the
  limit and the margin. Over the accepted runs of its coating and quantity, a band is supported
  exactly when:
  - every point in it passes;
  - every part of it lies between two close passing points, from one run or from two;
  - it doesn't reach between two close neighbors of one run, if either of them fails.
- Neighbors in a run that aren't close count only at their own wavelengths.
- A run that only eats into the margin suspends a claim too. The cause says whether the limit or just
  the margin was broken. `gap` is never a new cause, but a saved claim keeps one that it has.
- Of two equally wide bands, the one at shorter wavelengths is chosen.
- A draft that loses its support becomes `outdated`, and gets a replacement as a published claim does.
- Excluding a run also suspends a claim, if the other runs leave part of its band unmeasured.
- A replacement has the same limit, margin and spacing, over the widest part that's left. There's
  none if nothing is left. Publishing it leaves the old claim suspended until a manager withdraws it.
- Excluding the contradicting run doesn't lift a suspension. A manager has to publish again.
- A simplified curve is up to 12 flat steps. Each is the worst reading plus the margin, rounded
  outward to 0.05 points but not past the limit. It only tightens if the claim is published again.
- A step answers to the points in it, and to any two close neighbors of one run whose stretch reaches
  into it. One that answers to no point is drawn at the limit.
- A run that passes but is worse than a published curve moves it outward, with no approval, and it
  stays there if that run is excluded. That rounded bound is public. Only the limit is promised, and
  searches ignore the curve.
- Staff's lists go from oldest to newest. The catalog goes by coating, in no set order within one.
- A buyer's need has to be met by one claim. A claim that isn't published gets 404 from the catalog.
- A search or a staff list, including `GET /staff`, gets 400 for a parameter that it doesn't know,
  even an empty or a tracking one, and the message names the first. A request for one claim or run
  ignores its query.
- A search with only `from_nm`, or only `to_nm`, asks for that one wavelength.
- A coating has one set of measuring conditions, such as angle and substrate, which go in its
  description. Its name is unique, and neither can be edited. Buyers see both once it has a published
  claim.
- A run has at most 10,000 points. Each quantity of a coating has at most 100 draft or published
  claims, and one more gets 409. A search for bands takes 20 limits.
- An admin can read everything, but can't change runs or claims, or disable their own account.
