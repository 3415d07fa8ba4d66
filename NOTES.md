# Notes

## Open questions
- **Can skipping still help a model?** A case that one model skips counts for no model, as the spec
  asks, so nobody gets an easier sample than a rival. But a team that expects to do worse than its
  rivals on a storm can still keep that storm out of their shared table by skipping it. Only a
  penalty would stop that, and the spec gives none. So each table says how many cases each model
  skipped.
- **Which models should the default tables compare?** Today it's every model with an opened forecast,
  so any one of them can take cases out for all. A model that joins mid-season removes the earlier
  storms, and one that retires, or whose team loses its password, stops the tables from growing. A
  team that has seen a bad result can use this: once its second model has entered a later storm, the
  bad one is gone, and `skipped_by` names only that second model. `model=` gets the cases back. The
  alternative is a list of competing models that an analyst keeps.
- **May a cutoff come after the times that are forecast?** It may, so that a past storm can be
  replayed as a trial. In a live trial, it's up to the analyst to set a cutoff soon after the start.
- **May an analyst close a round without notice?** Today a cutoff can be brought forward to the next
  moment, and a track of a single fix then opens the storm for good. A minimum notice would protect
  teams that haven't entered yet, but would slow down a replay.
- **Should a cutoff stay passed if the server's clock is set back?** Today the round reopens, unless
  its storm is opened. Saving the latest time seen would stop that, but a clock that once ran fast
  would then close rounds for good.
- **Is a model that's late on a bend also off course?** Today it is, since a miss is split by the
  storm's direction of travel at one fix, as the spec says. So a model that follows a curved track
  exactly, but a day late, gets both `runs_slow` and `veers_right` or `veers_left`. The alternative
  is to measure from the nearest point of the whole track.
- **What makes a habit persistent?** The spec gives no test. The thresholds in README.md are our
  choice, and aren't a test of significance: the cases of one storm aren't independent.

## Rules that must always hold
1. Nobody else sees my team's forecast until the storm's observed track is posted, not even an
   analyst.
2. Only my team can enter a forecast for our model, and nobody can add, change or remove one after
   its cutoff.
3. Entries open only when an analyst posts the track after the storm's last cutoff, and an opened
   storm never takes another forecast.
4. Models in a table are all scored on the same cases. A case that one of them skipped counts for
   none of them.
5. A table's number of cases is exactly the number that its figures come from.
6. Crossing the date line never adds distance to an error.
7. The baseline knows nothing about where the storm went after the forecast's start.
8. Nobody sets the cutoffs or posts the track of a storm that their own model entered, even if they
   have since been made an analyst or an admin.

## Other rules
- A forecast that's saved at the very moment of its cutoff is late, by the server's clock.
- A forecast can be replaced but not withdrawn. Nothing is ever deleted: no account, model, storm or
  round. A round that nobody enters affects no table.
- A storm takes no new round once its track is posted, so post it when the storm is over. A corrected
  track replaces the whole of the old one, and changes the scores at once.
- An observed fix can't be in the future. A gap in a track is never filled in.
- A start, a cutoff or a fix's time has to be in the years 0 to 9999, in UTC.
- Points and fixes may come in any order, but two for the same time are refused.
- Positions are rounded to 0.0001°, winds to 0.1 kt and misses to a meter, on a sphere of radius
  6,371 km. A longitude is shown as over -180 and up to 180.
- Ranks go by exact totals, so two means that print alike can have different ranks. Tied rows are in
  the order of their models' ids. The baseline has no rank.
- A sealed storm adds nothing to the tables, even if it's named in `storm=`.
- A model belongs to one account for good. Nobody can reset a forgotten password, since that would
  let an admin read the team's sealed forecasts. An admin can't change an admin's role.
- A storm's or a model's id has 1 to 64 lower-case letters, digits, hyphens or underscores, and a
  storm's name has up to 200 bytes. A range is 1 to 720 whole hours, and a wind is 0 to 500 kt. A
  team may have 100 models, a storm 1,000 rounds, a page 200 items and a request's body 1 MiB.
