# Notes

## Open questions about the spec
None.

## Rules that must always hold
1. A claim that I can read or publish holds, with its margin, at every measured point in its band,
   for all accepted runs.
2. No band holds a failing point of an accepted run, or crosses a stretch wider than its spacing that
   no accepted run measured.
3. The bands that I'm offered are the widest that my limit can cover, with round ends if I ask for
   those. Loading a run whose points all pass never narrows an offered band, and only suspends a
   claim if it fails that claim's average.
4. Once a contradicting run is saved, no buyer finds the claim, and a replacement is drafted if any
   of its band is left. A claim is only suspended when it has lost its support, and its cause is
   recorded. Only a product manager publishes.
5. No run is excluded without a recorded reason, and no run or reason is ever changed or lost.
6. Buyers never see private run data.
7. A simplified curve never looks better than an accepted run.
8. A valid run is never refused because of how many came before it.
9. A draft's or published claim's average holds, with its margin, for every accepted run that spans
   its band, and at least one does.
10. A search never takes an average for a promise about part of its band.
11. With `round_to_nm`, both ends of every band that I'm offered, or that I draft, are multiples of it.
12. A `round_to_nm` of 1 gives the same bands as leaving it out.
13. Whatever the service accepted, it can start with and serve again, given the same memory.
14. A request to publish or withdraw that I send with terms of its own changes nothing.
15. Following `next` through `GET /claims` gives each claim once, from oldest to newest.

## Other rules
- A run is accepted as it's loaded. Its points may come in any order, but can't repeat a wavelength.
- A reason, a batch's name or a coating's name needs a visible character. Spaces, control characters
  and zero-width ones don't count.
- Numbers are exact, and one with too many places is refused, not rounded. A wavelength is above 0
  and at most 100,000 nm, with 3 places. A percent has 6, and a reading may be -10 to 110, for noise.
- A reading or a spacing that's exactly at its bound passes.
- A band's ends are whole nanometers, and it's at least 1 nm wide.
- Two points are *close* if they're at most the spacing apart, and a point *passes* if it keeps the
  limit and the margin. Over the accepted runs of its coating and quantity, a band is supported
  exactly when:
  - every point in it passes;
  - every part of it lies between two close passing points, from one run or from two;
  - it doesn't reach between two close neighbors of one run, if either of them fails.
- Neighbors in a run that aren't close count only at their own wavelengths.
- A claim may have an `average`, which faces the same way as its limit, is no looser than it, and
  never changes. The limit alone chooses the band, even if the average would hold over another.
- A draft's `average` is published as it's typed, even if it was copied from the figures.
- A run *spans* a band if every part of the band lies between two close neighbors of that run. Its
  average counts each stretch as the mean of its two readings, weighted by the length that's in the
  band. A run that doesn't span the band has no average there. Averages are compared exactly.
- A run whose average fails is the cause `fails_average`, with that average rounded outward to 6
  places. If one of its points fails too, the point is the cause.
- A run that only eats into the margin suspends a claim too. The cause says whether the limit or just
  the margin was broken. `gap` is never a new cause, but a saved claim keeps one that it has.
- `round_to_nm` is a whole number from 1 to 1,000. Each end of a band that the service chooses moves
  inward to the nearest multiple, and a band with no room for two isn't offered. A draft that names
  a band with any other ends gets 400. An average is checked over the rounded band.
- Bands go by their width after any rounding. Of two that are equally wide, the one at shorter
  wavelengths comes first, and is chosen.
- A claim's `round_to_nm` never changes. Staff see it, and buyers don't.
- A draft that loses its support becomes `outdated`, and gets a replacement as a published claim does.
- Excluding a run also suspends a claim, if the other runs leave part of its band unmeasured, or if
  it has an average and none of them spans its band.
- A replacement has the same limit, margin, spacing and `round_to_nm`. Its band is the part that's
  left that is widest after rounding. There's none if nothing is left. Publishing it leaves the old
  claim suspended until a manager withdraws it.
- If no part that's left has room for two round ends, a replacement gets the widest part unrounded,
  and keeps its `round_to_nm`. A narrower part that can be rounded wins over a wider one that can't.
- Other writes may wait while a run is taken and its replacements are drafted, and while a claim is
  drafted or published.
- A replacement keeps the average if that's supported over its part, which may be the whole band.
  Otherwise it gets the tightest that is, rounded outward to 0.05 points but not past the limit, or
  none if no run spans the part.
- Excluding the contradicting run doesn't lift a suspension. A manager has to publish again.
- A simplified curve is up to 12 flat steps. Each is the worst reading plus the margin, rounded
  outward to 0.05 points but not past the limit. It only tightens if the claim is published again.
- A step answers to the points in it, and to any two close neighbors of one run whose stretch reaches
  into it. One that answers to no point is drawn at the limit.
- A published step that an exclusion leaves with no point moves to the limit, and stays there if the
  run is accepted again.
- A run that passes but is worse than a published curve moves it outward, with no approval, and it
  stays there if that run is excluded. That rounded bound is public. Only the limit and the average
  are promised, and searches ignore the curve.
- Staff's lists go from oldest to newest, whatever the clock does. One change's replacements are in
  no set order among themselves, though it never changes. Claims that earlier versions saved come
  first, by the millisecond in which they were drafted.
- The catalog goes by coating, in no set order within one.
- A buyer's need has to be met by one claim. A claim that isn't published gets 404 from the catalog.
- A need for an average is met by a limit that's at least as strict. A claim's average meets it only
  if the buyer gives no wavelength, or both ends of exactly that claim's band.
- A band's figures are the tightest limit and average that a draft could have, so they're 0 to 100.
  Their `limit` is written like every other limit, and their `average` is a plain percent.
- A limit rests on the points that its band answers to, as a step does. If those and any better
  points leave an end of the band unmeasured, it also rests on the outside points that bridge that
  end. In a tie, the figures name the run that was loaded first, and then its shortest wavelength.
- A search or a staff list, including `GET /staff`, gets 400 for a parameter that it doesn't know,
  even an empty or a tracking one, and the message names the first. Reading one claim or run ignores
  the query.
- Publishing and withdrawing take `{}` or no body, and no query. Anything else gets 400, which names
  the first parameter or JSON field. A role that may never do that gets 403 first.
- A `from` has to be empty, or a `next` of the same list, with any filters or `limit`. Each coating's
  runs are a list of their own. Anything else gets 400. A `next` never expires. It's told from a slip
  by a checksum, so it's no secret and grants nothing.
- A search with only `from_nm`, or only `to_nm`, asks for that one wavelength.
- A coating has one set of measuring conditions, such as angle and substrate, which go in its
  description. Its name is unique, and neither can be edited. Buyers see both once it has a published
  claim.
- A run has at most 10,000 points. Each quantity of a coating has at most 100 draft or published
  claims, and one more gets 409. A search for bands takes 20 limits.
- An admin can read everything, but can't change runs or claims, or disable their own account.
