# Reviews

## 2027-01-07, at 6c80723

**No bug found.** I tried these on the built server:
- 28,000 misses, 1,620 tables and 180 head-to-heads against a separate calculation. The tracks had
  gaps of 12 hours and a second more, stalls, fixes 180° apart, the date line, polar paths and times
  before 1970. Counts, means, margins and verdicts matched, and so did each model's miss, to the
  meter. The baseline's was within 9 m, though its two parts differed by up to 0.9 km when it missed
  by over 5,000 km.
- Odd numbers, times, names, queries and pages, and a sealed forecast as each role and a stranger.
  A sealed forecast made no difference to the median time of three reads.
- Repeated writes, and 16 callers racing a cutoff, a track or a kill. No acknowledged write was lost.
- A second server on the same data, data behind a link, and data files replaced while in use.
- 200 forecasts of 720 points, a track of 1 MB, 1,000 rounds, and 20 reads of large tables at once.

I didn't try setting the clock back, which NOTES.md lists as settled.

### For the owner to decide

Each of these follows the rules as they're written, but could hurt a user. The worst is first.

1. **Skipping part of a storm can still improve a rank, and a team's spare model can do the
   skipping.** In three rounds, gale misses by 22 km each time, and breeze by 11, 11 and 334, so gale
   is first. Breeze's team also enters a second model, in just the first two rounds. The default table
   then drops the third, and ranks breeze first. `skipped_by` names only the second model. Likewise, a
   model that skipped one round of three in each of five storms was called `better`.
2. **One early track ends a storm's trial for good.** A track that's posted between two rounds of a
   live storm, before the next is added, gets 200. So does one sent by mistake to a storm with no
   rounds yet. Each later round then gets 409 `storm_opened`, and nothing undoes it.
3. **Just after a long gap, a slow forecast can be scored as veering.** A track has fixes at (10, -30),
   at (10, -50) five days later, and at (11, -50) six hours after that. Three hours into that last,
   northward leg, a forecast of (10.25, -50) is on the path and 27.8 km behind. It gets `along_km`
   0.173 and `cross_km` -27.798, since the direction comes from the fix that's five days old.
4. **One missing fix costs the round that starts at it,** which is NOTES.md's open question. With
   fixes at hours 0, 6, 18 and 24, the round at 12 shows its `miss`, but its table has 0 cases.
5. **An analyst who's made a team can enter a round whose cutoff they set.** Rule 8 stops only the
   other order. And an admin can mistake one account for another: "аnn", with a Cyrillic first letter,
   can join beside "ann".
6. **A data file that's cut short, as by a bad copy, starts as an older trial.** With half of it gone,
   the server started without the later forecasts. Only a line in its log said that bytes were removed.

These are already settled, and are still so:
- One forecast, in a storm that no other model entered, left that range's default table with no rows.
- `GET /tables` gets 507 at 300 storms, with 49 six-hourly models and one that's hourly to 240 hours.
  It works at 200 storms, or with `hours=24`. Six-hourly tracks are enough, now that gaps are filled in.
- A forecast that's exactly on a bend, but a day late, gets `veers_right` as well as `runs_slow`.
- A forecast of a right-angle turn and an 80 kt peak, in a 12-hour gap between two fixes of 50 kt, is
  scored as 78 km and 30 kt off.

## 2027-01-07, at 9efd5c4: a second look

**One bug, which takes a change of role during a request.** I found none in the scores.

### Bug: an analyst or an admin can extend a cutoff, and then enter that round

1. Ann is a team, with the model gale. Ida's round at 2025-09-01T06:00:00Z closes in 2 seconds.
   Another team's breeze has entered it, and gale hasn't.
2. Ann sends the headers of `PUT /storms/ida/rounds/2025-09-01T06:00:00Z/forecasts/gale`, with its
   `content-length`, and holds back the body.
3. An admin makes her an `analyst`, and gets 200.
4. On another connection, she moves that round's cutoff to 8 seconds from now, and gets 200.
5. Five seconds later, she sends the body, `{"points":[{"hours":6,"lat":0,"lon":12,"wind_kt":50}]}`.

**The right answer** is 403, with nothing saved. README.md says of analysts and admins that "neither
can compete", and NOTES.md's rule 8 covers a team that has since been made one. Sent one at a time,
these can't all succeed: a forecast before step 3 makes step 4 a 403, and one after it gets 403 itself.

**The program** answered 200, and saved the forecast after the first cutoff, while she was still an
analyst. Once the track was posted, gale ranked first, ahead of breeze. It did the same with `admin`,
and with a later cutoff and a request that was held for three minutes, by sending a space every ten
seconds. Unlike item 5 above, nobody made her a team again.

### What else I tried

These were on the built server, apart from the clock and one of two full disks, which were simulated.
- A body that's held across its cutoff, a demotion, a logout or a new password. Each was refused.
- Idempotency keys, repeated by a rival, after a newer forecast and after the cutoff. A rival's HEAD,
  conditional and range requests for a sealed forecast. Nothing leaked or was overwritten.
- A restart with `ADMIN_NAME` set to a team's name, which took nothing over, and the data's file modes.
- Data from the build before gaps were filled in (29c1018), and going back to that build. All 4,353
  old misses stayed the same, and just the new ones had `filled_in`.
- 300 reads of the tables during 1,485 corrections of a track. Each matched one whole track.
- A full disk and full memory. Writes got 507, and a restart had every acknowledged forecast.
- The clock set back, also over a restart. It's as README.md says, and an opened storm stayed closed.
- Every list page by page, with 12,002 models and while storms were added, and 1,500 `storm=` filters.
- The margin for each of 5 to 35 storms, with the largest possible misses, against computed values of t.
- 16 callers racing for one name, the last of 100 models, and the last of 1,000 rounds.
- 700 reads of a season's tables at once. Most were turned away, but no forecast waited over 30 ms.
  With 100 storms of 40 rounds, and 30 models at 240 ranges, the tables took 5 s, in a 1.1 GB server.

### For the owner to decide

These are in addition to the list above. The worst is first.

1. **An admin can never be removed.** Changing an admin's role gets 403 `outranked`, whether it's
   tried by the first admin, by that admin, or by a new one from `ADMIN_NAME`. So one who leaves, or
   whose account is stolen, keeps control of roles and tracks. And a team that's made an admin by
   mistake can never enter its models again.
2. **A correction with only the changed fix replaces the whole track.** One fix, sent to a track of
   12, got 200 and turned the storm's 10 cases into 0. No route shows the old track, or that it changed.
3. **A storm that barely moves can give a model a habit.** One sat at (20, -60) for ten rounds, and a
   model said (20.2, -60). It had no habit. With a drift of 0.0001° (10 m) east every six hours, the
   model got `veers_left`, and with the same drift west, `veers_right`.
4. **A misspelled filter is ignored.** `/tables?storms=s1` and `?storm[]=s1` got 200, with the cases of
   all 1,500 storms. The reply doesn't say which storms it covers.
5. **A team's script can be shut out before a cutoff.** A token ends after 30 days, even if it's in use,
   or if it's idle through 20 newer logins. README.md says neither. And while a stranger guessed at a
   team's password from the same address, as on a shared machine, 15 of the team's 16 logins got 429.
   Those from another address worked. These are the server library's defaults.

## Since these reviews

The second review's bug and its items 2, 3 and 4 are fixed, and so is the first review's item 3. The
owner has settled every other point as it stands, and NOTES.md lists them.
