# Notes

## Open questions
- **Can skipping still help a model?** A case that one model skips counts for no model, as the spec
  asks, so nobody gets an easier sample than a rival. But a team that expects to do worse than its
  rivals on a storm can still keep that storm out of their shared table by skipping it. Only a
  penalty would stop that, and the spec gives none. So each table says how many cases each model
  skipped.
- **May a cutoff come after the times that are forecast?** It may, so that a past storm can be
  replayed as a trial. In a live trial, it's up to the analyst to set a cutoff soon after the start.
- **What makes a habit persistent?** The spec gives no test. The thresholds in README.md are our
  choice, and aren't a test of significance: the cases of one storm aren't independent.

## Rules that must always hold
1. Nobody else sees my team's forecast until the storm's observed track is posted, not even an
   analyst.
2. Only my team can enter a forecast for our model, and nobody can add, change or remove one after
   its cutoff.
3. Entries open only when an analyst posts the track after the storm's last cutoff, and an opened
   storm never takes another forecast.
4. Models in a table are all scored on the same cases. A case that one of them skipped counts for
   none of them.
5. A table's number of cases is exactly the number that its figures come from.
6. Crossing the date line never adds distance to an error.
7. The baseline knows nothing about where the storm went after the forecast's start.
