# Reviews

## 2027-01-07, at 6c80723

**No bug found.** I tried these on the built server:
- 28,000 misses, 1,620 tables and 180 head-to-heads against a separate calculation. The tracks had
  gaps of 12 hours and a second more, stalls, fixes 180° apart, the date line, polar paths and times
  before 1970. Counts, means, margins and verdicts matched, and so did each model's miss, to the
  meter. The baseline's was within 9 m, though its two parts differed by up to 0.9 km when it missed
  by over 5,000 km.
- Odd numbers, times, names, queries and pages, and a sealed forecast as each role and a stranger.
  A sealed forecast made no difference to the median time of three reads.
- Repeated writes, and 16 callers racing a cutoff, a track or a kill. No acknowledged write was lost.
- A second server on the same data, data behind a link, and data files replaced while in use.
- 200 forecasts of 720 points, a track of 1 MB, 1,000 rounds, and 20 reads of large tables at once.

I didn't try setting the clock back, which NOTES.md lists as settled.

### For the owner to decide

Each of these follows the rules as they're written, but could hurt a user. The worst is first.

1. **Skipping part of a storm can still improve a rank, and a team's spare model can do the
   skipping.** In three rounds, gale misses by 22 km each time, and breeze by 11, 11 and 334, so gale
   is first. Breeze's team also enters a second model, in just the first two rounds. The default table
   then drops the third, and ranks breeze first. `skipped_by` names only the second model. Likewise, a
   model that skipped one round of three in each of five storms was called `better`.
2. **One early track ends a storm's trial for good.** A track that's posted between two rounds of a
   live storm, before the next is added, gets 200. So does one sent by mistake to a storm with no
   rounds yet. Each later round then gets 409 `storm_opened`, and nothing undoes it.
3. **Just after a long gap, a slow forecast can be scored as veering.** A track has fixes at (10, -30),
   at (10, -50) five days later, and at (11, -50) six hours after that. Three hours into that last,
   northward leg, a forecast of (10.25, -50) is on the path and 27.8 km behind. It gets `along_km`
   0.173 and `cross_km` -27.798, since the direction comes from the fix that's five days old.
4. **One missing fix costs the round that starts at it,** which is NOTES.md's open question. With
   fixes at hours 0, 6, 18 and 24, the round at 12 shows its `miss`, but its table has 0 cases.
5. **An analyst who's made a team can enter a round whose cutoff they set.** Rule 8 stops only the
   other order. And an admin can mistake one account for another: "аnn", with a Cyrillic first letter,
   can join beside "ann".
6. **A data file that's cut short, as by a bad copy, starts as an older trial.** With half of it gone,
   the server started without the later forecasts. Only a line in its log said that bytes were removed.

These are already settled, and are still so:
- One forecast, in a storm that no other model entered, left that range's default table with no rows.
- `GET /tables` gets 507 at 300 storms, with 49 six-hourly models and one that's hourly to 240 hours.
  It works at 200 storms, or with `hours=24`. Six-hourly tracks are enough, now that gaps are filled in.
- A forecast that's exactly on a bend, but a day late, gets `veers_right` as well as `runs_slow`.
- A forecast of a right-angle turn and an 80 kt peak, in a 12-hour gap between two fixes of 50 kt, is
  scored as 78 km and 30 kt off.
