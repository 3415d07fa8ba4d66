# Notes

## Open questions
None.

## Rules that must always hold
1. Nobody else sees my team's forecast until the storm's observed track is posted, not even an
   analyst. Until then, it has no effect on who's left out of a table, or on a head-to-head.
2. Only my team can enter a forecast for our model, and nobody can add, change or remove one after
   its cutoff. A forecast or a model is saved only for an account that's a team at that moment.
3. Entries open only when an analyst posts the track after the storm's last cutoff, and an opened
   storm never takes another forecast.
4. Nobody sets the cutoffs or posts the track of a storm that their own model entered, even if they
   have since been made an analyst or an admin.
5. A storm's track never comes to have fewer fixes, unless the analyst sent `"drop_fixes": true`.
6. The models that a table compares are all scored on the same cases, and the table states exactly
   how many those are. A case that one of them skipped counts for none of them.
7. In a default table, a model is left out if it forecast half or fewer of any chosen storm's
   scorable cases at that range. It then has no rank, and takes no case from the others: their table
   is the one I'd get by naming just them with `model=`, apart from `left_out`.
8. A head-to-head rests on exactly the cases of the table that names both models, and a third model
   has no effect on it. Its storms' cases add up to `cases`, and so do `won`, `lost` and `tied`.
9. No model is called better on fewer than five storms, within the margin, or after falling short in
   a chosen storm. The margin and the verdict are the same whichever model I name first.
10. Crossing the date line never adds distance to an error.
11. The baseline knows nothing about where the storm went after the forecast's start. So it never
    starts from a filled-in fix.
12. Nothing is filled in before a track's first fix, after its last, or in a gap of over 12 hours.
13. No miss is split along and across the track by a fix that's over 24 hours earlier or under 5 km
    away.

## Other rules
- At a range where no storm has a scorable case, nobody is left out, and nobody is ranked.
- A forecast that's saved at the very moment of its cutoff is late.
- A forecast can't be withdrawn. Nothing is ever deleted: no account, model, storm or round. A round
  that nobody enters affects no table.
- A corrected track changes the scores at once.
- An observed fix can't be in the future.
- A filled-in longitude goes east if the two fixes are exactly 180° apart.
- A start, a cutoff or a fix's time has to be in the years 0 to 9999, in UTC.
- Points and fixes may come in any order, but two for the same time are refused.
- Positions are rounded to 0.0001°, winds to 0.1 kt and misses to a meter, on a sphere of radius
  6,371 km. A longitude is shown as over -180 and up to 180.
- Ranks go by exact totals, so two means that print alike can have different ranks. Tied rows are in
  the order of their models' ids. The baseline has no rank.
- A mean, a skill or a margin that's exactly halfway is rounded to the even digit.
- A sealed storm adds nothing to the tables or to a head-to-head, even if it's named in `storm=`.
- A head-to-head's 400 comes before its 404, so naming an unknown model twice gets 400.
- If `/tables` or `/head-to-head` is given several parameters that it doesn't take, the first is named.
  That comes before any other fault in the query.
- A model belongs to one account for good. Nobody can reset a forgotten password, since that would
  let an admin read the team's sealed forecasts.
- A storm's or a model's id has 1 to 64 lower-case letters, digits, hyphens or underscores, and a
  storm's name has up to 200 bytes. A range is 1 to 720 whole hours, and a wind is 0 to 500 kt. A
  team may have 100 models, a storm 1,000 rounds and a request's body 1 MiB. A page has 50 items,
  unless `limit` asks for 1 to 200.
