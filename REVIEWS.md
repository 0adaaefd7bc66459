# Reviews
These describe the program as it was. Both bugs have since been fixed, and the owner has decided the
questions: 5, 7 and 8 led to changes, and the others call for none.

## 2027-01-09, after round ends (afab863)
**No bug found.**

Tried on the built server:
- 210,000 random requests over 3,500 coatings, against a model written for this review: bands,
  rounding, drafts, averages, causes, replacements, curves and figures. They had both sides of a
  limit, both ends of the spectrum, ties, noise and restarts. In 11 sets of figures the model named
  another of several equal points. In the six that I read, a better point made the model's
  unnecessary, so the program was right.
- Odd numbers and names, unknown or repeated fields and parameters, each role and a stranger, a
  disabled account, and retries with one key, at once and after a restart.
- Publishing while two runs contradict the draft, 120 drafts at once against the quota, kills while
  busy, a second server on the same data, and a data file cut in half, which it refuses to open.
- 1,304 claims saved by the version from before runs were pooled. They read back the same, and stay
  right through later runs and exclusions.
- 30,000 published claims among 59,900, 133 staff, 10,000 runs with uneven wavelengths, one series of
  120 million points, and README.md's example.

### For the owner to decide
Each of these follows NOTES.md or README.md, but could hurt a user. Claims are for at most 0.5, with
a margin of 0.1 and a spacing of 10 nm, from a run that reads 0.2 from 400 to 700 nm.

1. **A coarse run can fail all around a band and leave it on sale.** Publish 510 to 540 nm, and load
   a batch that reads 4 every 50 nm from 400 to 700. The claim stays published, with no flag, since
   no point is in the band and none are close. Should failing neighbors on both sides flag it?
2. **A run that's 1 nm short of a band escapes its average.** Publish 400 to 700 nm with an average
   of 0.3, and load a batch that reads 0.39 from 401 to 700. The claim stays published, with no flag.
   Should staff be told of a run that nearly spans a band and would fail?
3. **A limit copied from the figures can publish an exact reading.** With a margin of 0, a worst
   reading of 0.213457 gives that limit, and the catalog shows it to all six places. NOTES.md accepts
   this for an average, and doesn't mention the limit.
4. **An excluded run still shows in the curve.** Load 0.387 at 550 nm, and exclude it for dust. Two
   public steps stay at 0.5, up from 0.3. A published claim can't be published again, so the way back
   is a new claim, with a new id.
5. **A very large series can't get a new draft.** With 12,000 runs of 10,000 points, a draft with an
   average got 422 `over_cpu`, and publishing a replacement took 1.9 s of its 2. With 9,000 runs both
   a draft and a publication passed. A contradicting run was still taken, in 7 s.
6. **A replacement can have ends that aren't round,** as NOTES.md's open question says. With a
   `round_to_nm` of 10, it was 443 to 457 nm, and still showed the 10.

## 2027-01-09, a second look (88cdd33)
**Two bugs found.** Claims are on the same terms as above.

### Bugs
1. **After a restart, the same runs no longer fit in memory.** The server then refuses a contradicting
   run and leaves its claim on sale, or doesn't start at all.
   - *Input:* Start with `STET_MEMORY=1G`. Load 12,000 runs that read 0.2 at every nanometer from 300
     to 2,500 (2,201 points), and publish 400 to 700 nm. Stop with SIGTERM, and start with the same
     setting. Load a run that reads 4 at those wavelengths.
   - *Right answer:* 201, and the claim leaves the catalog (rules 4 and 8). README.md only allows 507
     once three quarters of the memory is in use, and this data took under half: 477 MB resident,
     with no warning in the log. Just before the restart, such a run on another coating got 201.
   - *It did:* It logged 838 MB in use, and the run got 507 `memory`. `GET /catalog/:id` still gave
     200. A second restart and a minute's wait changed nothing.
   - *With 14,000 runs* (555 MB resident, and again no warning), it exits with 2 on every start: "the
     loaded data leaves no room to serve requests". So the catalog is down until someone gives it
     more memory. Nothing is lost: with 2G, every run was there, and the bad one was taken.
   - Runs of 10,000 points do the same, with 507 after 3,300 of them and no start after 4,200. Runs of
     1,000 points, which README.md's figures were measured with, restarted well even when full.
2. **`GET /claims` isn't always from oldest to newest** (minor).
   - *Input:* From a script, draft 20 claims one after another, waiting for each reply, with bands
     that start at 400, 401, … 419 nm. List them with `GET /claims?coating=…`.
   - *Right answer:* That order, since NOTES.md says "Staff's lists go from oldest to newest".
   - *It did:* 402, 401, 400, 403, 407, 406, 405, 404, and so on, with another wrong order in each of
     three tries. When a draft was followed at once by a contradicting run, the replacement was listed
     before the claim that it replaces in 33 of 100 tries. Only claims from the same millisecond were
     swapped, so it takes a fast disk. Lists of 2,000 runs and 2,000 coatings were in order.

### Also tried, with nothing wrong
- Data from four older builds (f57fdf1, 729dc46, 1035f78 and 2821457), each alone and then one after
  another, with 2,500 random steps on each build. It all read back the same, and the live claims and
  their curves held at the end. The last of those refuses today's data, and leaves it unharmed.
- A run that takes 7 s to narrow 100 averages, with other writes and reads during it, a kill, a
  SIGTERM, and a client that hangs up and retries.
- A limit on file size, standing in for a full disk, and a data folder that's a link or is removed
  while in use.
- Cut, foreign and huge cursors, exponents and padded numbers, indented JSON for 10,000 points, odd
  staff names and passwords, two admins who disable each other, sessions after a new password, a key
  reused with another body, path or user, and 1,500 decisions on one run.

### For the owner to decide
These follow README.md or NOTES.md, or aren't covered by them, but could hurt a user.

7. **A buyer who drops the `_nm` gets a wrong answer.** `GET /catalog?quantity=reflectance&from=1064`
   gives 200 and claims for 400 to 700 nm, where `from_nm=1064` finds none. `from` is the cursor, and
   a bad one means the first page. Should a cursor that the service never gave get 400?
8. **Publishing ignores its body.** A manager who sends `{"band":{"from_nm":450,"to_nm":600}}` to
   publish a draft for 400 to 700 nm gets 200, and all of 400 to 700 goes on sale. Should that be 400?
9. **Replacements can block the way back from a false alarm.** Publish 60 claims, load a bad point,
   and exclude it. Only 40 can be published again. The rest get 409 for the quota, until someone
   withdraws the drafts that replaced them.
10. **A full disk or memory leaves a contradicted claim on sale.** The run gets 507, or sometimes 503
    for memory, and nothing flags the claim. With a full disk `/healthz` still said ok. A manager could
    still withdraw a claim, if they were told to.
11. **Restoring a backup under a running server isn't noticed at once.** Just after the data folder
    was swapped for an older copy, a contradicting run got 201, and after a restart its claim was on
    sale again. The log reported the swap a second later. Copying the files over the live ones left
    data that it refuses to open. Should README.md say to stop the server first?
