# Storm Track Forecast Trials

An HTTP service that seals rival models' predicted storm paths, and scores them against the observed
track.
