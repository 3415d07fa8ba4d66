# Notes

## Open questions
None.

## Rules that must always hold
1. Nobody else sees my team's forecast until the storm's observed track is posted, not even an
   analyst.
2. Only my team can enter a forecast for our model, and nobody can add, change or remove one after
   its cutoff.
3. Entries open only when an analyst posts the track after the storm's last cutoff, and an opened
   storm never takes another forecast.
4. The models that a table compares are all scored on the same cases. A case that one of them
   skipped counts for none of them.
5. A table's number of cases is exactly the number that its figures come from.
6. Crossing the date line never adds distance to an error.
7. The baseline knows nothing about where the storm went after the forecast's start. So it never
   starts from a filled-in fix.
8. Nobody sets the cutoffs or posts the track of a storm that their own model entered, even if they
   have since been made an analyst or an admin.
9. In a default table, no model is ranked if it forecast half or fewer of any chosen storm's scorable
   cases at that range.
10. A model that's left out takes no case from the others: their table is the one I'd get by naming
    just them with `model=`, apart from `left_out`.
11. A sealed forecast has no effect on who's left out.
12. A head-to-head rests on exactly the cases of the table that names both models. Its storms' cases
    add up to `cases`, and so do `won`, `lost` and `tied`.
13. No model is called better on fewer than five storms, within the margin, or after falling short in
    a chosen storm. The margin and the verdict are the same whichever model I name first.
14. Neither a sealed forecast nor a third model has any effect on a head-to-head.
15. Filling in gaps changes no miss at a time that has a posted fix.
16. Nothing is filled in before a track's first fix, after its last, or in a gap of over 12 hours.
17. A forecast or a model is saved only for an account that's a team at the moment when it's saved.
18. A storm's track never comes to have fewer fixes, unless the analyst sent `"drop_fixes": true`.
19. No miss is split along and across the track by a fix that's over 24 hours earlier or under 5 km
    away.

## Other rules
The owner has settled these, and README.md says what each means for users:
- A cutoff may follow the times that are forecast, for replays.
- An analyst may close a round without notice.
- The server's clock decides what's late, even if it's set back.
- A miss is split by the storm's direction at one fix, even on a bend.
- A habit's thresholds are those in README.md.
- A left-out model's forecasts still make a case scorable in the default tables.
- `left_out` lists every storm, however large that makes a reply.
- A round that starts in a gap doesn't count in the tables.
- A turn or a peak of wind inside a short gap is missed.
- A model that skips under half of a storm takes those cases from everyone, even if it's a spare.
- A storm's first track ends its rounds for good, even if it's posted early.
- No route shows a track as it was before a correction.
- An analyst who's made a team can enter a round whose cutoff they set.
- Two accounts' names can look alike.
- Nobody can change an admin's role.
- A token ends after 30 days or 20 newer logins, and a guesser can block logins from their address.
- A data file that's cut short starts as an older trial.

The rest:
- At a range where no storm has a scorable case, nobody is left out, and nobody is ranked.
- A forecast that's saved at the very moment of its cutoff is late, by the server's clock.
- A forecast can be replaced but not withdrawn. Nothing is ever deleted: no account, model, storm or
  round. A round that nobody enters affects no table.
- A corrected track changes the scores at once.
- An observed fix can't be in the future.
- A gap of up to 12 hours is filled in for scoring. Its longitude goes the short way around, by rule
  6, and east if the two fixes are exactly 180° apart.
- A start, a cutoff or a fix's time has to be in the years 0 to 9999, in UTC.
- Points and fixes may come in any order, but two for the same time are refused.
- Positions are rounded to 0.0001°, winds to 0.1 kt and misses to a meter, on a sphere of radius
  6,371 km. A longitude is shown as over -180 and up to 180.
- Ranks go by exact totals, so two means that print alike can have different ranks. Tied rows are in
  the order of their models' ids. The baseline has no rank.
- A mean or a margin that's exactly halfway is rounded to the even digit.
- A sealed storm adds nothing to the tables or to a head-to-head, even if it's named in `storm=`.
- A head-to-head's 400 comes before its 404, so naming an unknown model twice gets 400.
- If `/tables` or `/head-to-head` is given several parameters that it doesn't take, the first is named.
  That comes before any other fault in the query.
- A model belongs to one account for good. Nobody can reset a forgotten password, since that would
  let an admin read the team's sealed forecasts.
- A storm's or a model's id has 1 to 64 lower-case letters, digits, hyphens or underscores, and a
  storm's name has up to 200 bytes. A range is 1 to 720 whole hours, and a wind is 0 to 500 kt. A
  team may have 100 models, a storm 1,000 rounds, a page 200 items and a request's body 1 MiB.
