# Notes

## Rules that must always hold
1. A claim that I can read or publish holds, with its margin, at every measured point in its band,
   for all accepted runs.
2. No band holds a failing point of an accepted run, or crosses a stretch wider than its spacing that
   no accepted run measured.
3. The bands that I'm offered are the widest that my limit can cover, with round ends if I ask for
   those. Loading a run whose points all pass never narrows an offered band, and only suspends a
   claim if it fails that claim's average.
4. Once a contradicting run is saved, no buyer finds the claim, and a replacement is drafted if any
   of its band is left. A claim is only suspended when it has lost its support, and its cause is
   recorded. Only a product manager publishes.
5. No run is excluded without a recorded reason, and no run or reason is ever changed or lost.
6. Buyers never see private run data.
7. A simplified curve never looks better than an accepted run.
8. A valid run is never refused because of how many came before it.
9. A draft's or published claim's average holds, with its margin, for every accepted run that spans
   its band, and at least one does.
10. A search never takes an average for a promise about part of its band.
11. With `round_to_nm`, both ends of every band that I'm offered, or that I draft, are multiples of it.
    A `round_to_nm` of 1 gives the same bands as leaving it out.
12. A request to publish or withdraw that I send with terms of its own, in its body or its query,
    changes nothing.
13. Whatever the service accepted, it can start with and serve again, given the same memory. The two
    exceptions are about signing in to a full server with very little memory, and README.md gives
    them under "Time and memory".
14. Following `next` through `GET /claims` gives each claim once, from oldest to newest.

## Other rules
- **Coatings.** A coating has one set of measuring conditions, such as angle and substrate, which go
  in its description. Its name is unique. Buyers see both once it has a published claim.
- **Runs.** A run is accepted as it's loaded. Its points may come in any order, but can't repeat a
  wavelength.
- **Names and reasons.** Spaces, control characters and zero-width ones don't count as the visible
  character that a reason, a batch's name or a coating's name needs.
- **Numbers** are exact, and one with too many places is refused, not rounded. A band's ends are
  whole nanometers, and it's at least 1 nm wide.
- **Support.** A band *answers to* the accepted runs' points in it, and to any two close neighbors
  of one run whose stretch reaches into it. It's supported exactly when all of those pass, and every
  part of it lies between two close passing points, from one run or from two. A reading or a spacing
  that's exactly at its bound passes.
- **The widest band** goes by its width after any rounding. Of two that are equally wide, the one at
  shorter wavelengths comes first, and is chosen. The limit alone chooses it, even if the average
  would hold over another.
- **Round ends.** Each end of a band that the service chooses moves inward to the nearest multiple
  of `round_to_nm`, and a band with no room for two isn't offered. A draft that names a band with
  any other ends gets 400. Staff see a claim's `round_to_nm`, and buyers don't.
- **Averages.** A claim's average is checked over its band after any rounding. A run's average
  counts each stretch as the mean of its two readings, weighted by the length that's in the band,
  and is compared exactly. A run that doesn't span the band has no average there, even if it's just
  1 nm short.
- **Losing support.** A published claim becomes `suspended`, and a draft `outdated`. Excluding the
  contradicting run doesn't lift a suspension, and nor does publishing the replacement. The claim
  stays suspended until a manager publishes it again or withdraws it.
- **Causes.** A run's worst failing point is the cause `breaks_limit`, or `inside_margin` if it only
  eats into the margin. If just its average fails, the cause is `fails_average`, with that average
  rounded outward to 6 places. An exclusion is the cause `unmeasured_without` if the other runs
  leave part of the band unmeasured, or if the claim has an average and none of them spans its band.
  Only an early version's claims can have the cause `gap`.
- **Replacements.** A suspended or outdated claim's replacement has the same limit, margin, spacing
  and `round_to_nm`. Its band is the widest part that's left with round ends, which may be the whole
  band. Only if no part has room for two round ends does it get the widest part unrounded. It keeps
  the average if that's supported there. Otherwise it gets the tightest that is, rounded outward to
  0.05 points but not past the limit, or none if no run spans the part.
- **Curves.** A simplified curve is up to 12 flat steps, each of which answers to points as a band
  does. A step is their worst reading plus the margin, rounded outward to 0.05 points but not past
  the limit, or the limit if there are none. A published step moves outward, with no approval, for a
  worse run that passes, or to the limit if an exclusion leaves it with no point. It stays there,
  whatever becomes of that run, until the claim is published again. Only the limit and the average
  are promised, and searches ignore the curve.
- **Figures** are the tightest limit and average that a draft could have, so they're 0 to 100. Their
  `limit` is written like every other limit, and their `average` is a plain percent. The limit rests
  on the points that the band answers to. If those and any better points leave an end unmeasured, it
  also rests on the outside points that bridge that end. In a tie, the figures name the run that was
  loaded first, and then its shortest wavelength.
- **Searches.** A buyer's need has to be met by one claim. With only `from_nm`, or only `to_nm`,
  it's for that one wavelength. A need for an average is met by a limit that's at least as strict. A
  claim's average meets it only if the buyer gives no wavelength, or both ends of exactly that
  claim's band. A claim that isn't published gets 404 from the catalog.
- **Order.** Staff's lists go from oldest to newest, whatever the clock does. One change's
  replacements are in no set order among themselves, though it never changes. Claims that earlier
  versions saved come first, by the millisecond in which they were drafted. The catalog goes by
  coating, in no set order within one.
- **Cursors.** A `next` works with any filters or `limit` of its own list, and never expires. Each
  coating's runs are a list of their own. A `next` is told from a slip by a checksum, so it's no
  secret and grants nothing.
- **Unknown parameters.** A search or a staff list, including `GET /staff`, refuses even an empty or
  a tracking one, and the message names the first. Reading one claim or run ignores the query. A
  publication or a withdrawal gets 400 that names its first parameter or JSON field, but a role that
  may never do that gets 403 first.
- **Admins** can read everything, but can't change runs or claims, or disable their own account.
