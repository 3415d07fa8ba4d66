# Storm Track Forecast Trials

An HTTP service that seals rival models' predicted storm paths until an analyst posts the observed
track. It then measures each miss along and across the storm's direction of travel, and ranks the
models at each forecast range against a baseline that continues the recent motion.

## Running it

    stet build
    ADMIN_NAME=root ADMIN_PASSWORD='a long password' tmp/main

It listens on `HOST`:`PORT` (127.0.0.1:8080), and keeps its data in the folder `DATA` (data). If a
data file is cut short, as by a bad copy, it starts without the later changes, and only its log says so.

This plays a whole trial, with a cutoff five seconds away. It needs curl and python3.

```sh
api() { curl -s -X "$1" "127.0.0.1:8080$2" -H "Authorization: Bearer $token" ${3:+--json "$3"}; echo; }
field() { python3 -c "import json, sys; print(json.load(sys.stdin)['$1'])"; }
admin=$(curl -s 127.0.0.1:8080/login --json '{"name":"root","password":"a long password"}' | field token)
joined=$(curl -s 127.0.0.1:8080/join --json '{"name":"ann","password":"another password"}')
round=/storms/ida/rounds/2025-09-01T06:00:00Z
cutoff=$(python3 -c 'from time import *; print(strftime("%FT%TZ", gmtime(time() + 5)))')

token=$admin
api PUT "/members/$(echo "$joined" | field id)/role" '{"role":"team"}'
api POST /storms '{"id":"ida","name":"Ida"}'
api PUT $round "{\"cutoff\":\"$cutoff\"}"

token=$(echo "$joined" | field token)
api POST /models '{"id":"gale"}'
api PUT $round/forecasts/gale '{"points":[{"hours":12,"lat":16.5,"lon":179.8,"wind_kt":70}]}'

sleep 6
token=$admin
api PUT /storms/ida/track '{"fixes":[
  {"time":"2025-09-01T00:00:00Z","lat":15.0,"lon":177.5,"wind_kt":55},
  {"time":"2025-09-01T06:00:00Z","lat":15.2,"lon":178.2,"wind_kt":60},
  {"time":"2025-09-01T18:00:00Z","lat":16.3,"lon":-179.6,"wind_kt":75}]}'
api GET /tables
```

## The API

Anyone can join, and is `waiting` until an admin makes them a `team` or an `analyst`. Those and admins
are *admitted*. An admin can do all that an analyst can, and neither can compete. A team that's
given one of those roles can't set the cutoffs or post the track of a storm that it entered. Nor can
it finish a forecast or a model that it had begun to send: that gets 403, and nothing is saved.

| Route | Who | Body |
|-|-|-|
| `POST /join`, `POST /login` | anyone | `{name, password}`. The reply has a bearer `token` |
| `POST /logout` | signed in | |
| `POST /password` | signed in | `{password, new_password}` |
| `GET /members` | admin | |
| `PUT /members/:id/role` | admin | `{role}` |
| `POST /models` | team | `{id}` |
| `POST /storms` | analyst | `{id, name}` |
| `PUT /storms/:storm/rounds/:start` | analyst | `{cutoff}`. Adds a round, or moves a cutoff that hasn't passed |
| `PUT /storms/:storm/rounds/:start/forecasts/:model` | the model's team | `{points: [{hours, lat, lon, wind_kt}]}`. It can be replaced until the cutoff |
| `PUT /storms/:storm/track` | analyst | `{fixes: [{time, lat, lon, wind_kt}]}`, and optionally `drop_fixes`. After the last cutoff, this *opens* the storm for good. Send it again to correct it |
| `GET /models`, `/storms`, `/storms/:storm/rounds`, `/storms/:storm/track` | admitted | |
| `GET /storms/:storm/rounds/:start/forecasts` | admitted, once opened | Each point has its `miss` and the `baseline_miss`, and `"filled_in": true` if it's scored in a gap |
| `GET /storms/:storm/rounds/:start/forecasts/:model` | the same, or its team at any time | |
| `GET /tables?model=…&storm=…&hours=…` | admitted | Each filter is optional, and can be repeated |
| `GET /head-to-head?model=…&against=…` | admitted | Two different models, each given once. It takes the tables' `storm` and `hours` too |
| `GET /healthz` | anyone | |

Times are RFC 3339, and a point's `hours` count from its round's `:start`. North and east are
positive, and a longitude may be -180 to 360. A list is `{items, next}`, and takes `limit` and
`from`, which is the last page's `next`. A refusal is `{error, message}`.

On `/tables` and `/head-to-head`, a query parameter that the route doesn't take, such as `storms=`,
gets 400, with a message that names it. That comes after a 401 or a 403, and before a 404. Other routes
ignore such a parameter.

## Accounts

- Nobody can change an admin's role. So an admin can't be removed, and a team that's made one can never
  enter its models again.
- Two names can look alike, as with a Cyrillic "а". So ask a member for their id before you give a role.
- A token ends 30 days after its login, even if it's in use. An account has up to 20, and another login
  ends the one that was used least recently. So have a script log in again when it gets 401.
- While someone guesses at a team's password, most of its logins from that same address get 429.

## Cutoffs

- A cutoff may follow the times that are forecast, so that a past storm can be replayed. Teams may
  then know what happened, so in a live trial, set each cutoff soon after its round's start.
- An analyst may close a round without notice, by bringing its cutoff forward. So enter early: you
  can replace a forecast until the round closes.
- The server's clock decides what's late. If it's set back to before a cutoff, that round takes
  forecasts again, unless its storm is opened. So keep that clock right.
- A storm takes no new round once its track is posted, even by mistake, and nothing undoes that. So
  post it when the storm is over.

## Correcting a track

A correction replaces the whole track, so send every fix, and not just those that changed. One with
fewer fixes than the stored track gets 409 `fewer_fixes` and changes nothing, unless its body has
`"drop_fixes": true`. That field is optional, is true or false, and has no other effect. Every other
refusal comes first.

Only the number of fixes is checked, so a wrong correction with enough of them is still accepted. No
route shows the old track, or that it changed, so save a copy before you correct it.

## Gaps in the observed track

If a time has no fix, but lies between two consecutive fixes that are at most 12 hours apart, the
storm is taken to have gone steadily from one to the other. Its latitude, longitude and wind each
change in proportion to the time, and the longitude goes the short way around. Each change from the
earlier fix is rounded to 0.0001° or 0.1 kt, and a half to the even digit. Nothing is filled in before
the first fix, after the last, or in a longer gap.

A forecast for such a time is scored like any other: beside the forecast, in the tables and who's left
out of them, and in a head-to-head. Its point has `"filled_in": true`, and other points don't have
that field. A storm's track still shows only the fixes that were posted. The rule has limits:
- A turn or a peak of wind inside a gap is missed, so post a fix there if it matters.
- The baseline needs a posted fix at the round's start, since a filled-in one would tell it where the
  storm went next. Without one, the round's points have no `baseline_miss`, and its cases are
  unobserved. So post a fix at each round's start.

## Reading the tables

There's a table for each range. A *case* is one round of one storm. It counts only if every model
that the table compares forecast it, and the track can score it.

`models` lists the ones named with `model=`, and those are all compared. Without `model=`, it lists
every model with an opened forecast in the chosen storms, and each range chooses among them:
- A storm's *scorable cases* are its rounds that the track can score at that range, and that at least
  one model forecast there. Only the chosen, opened storms count.
- A model is compared only if it forecast more than half of the scorable cases in every storm that
  has any. Exactly half is too few.
- Otherwise it's *left out*. It has no row, and no part in any count or in `skipped_by`. If every
  model is left out, the table has its four counts at 0, no rows and a null baseline.

So a model that skips a storm loses its rank, and the others keep their cases. To rank a model that
joined late or retired, choose its storms with `storm=`. The rule has limits:
- Skipping under half of a storm still removes those cases for everyone, and several models can each
  skip a different part. That can improve a rank, and a team's spare model can do the skipping.
  `skipped_by` shows which model did.
- A table made with `model=` can still lose a whole storm.
- A case is scorable even if only a left-out model forecast it. So a storm that just one model
  entered leaves all the others out, until you choose other storms or name the models.

`left_out` lists every storm, so with many models, storms and ranges a reply can be too large, and
gets 507. `hours=` helps, since it asks for fewer tables.

| Field | Meaning |
|-|-|
| `cases` | The number of cases behind every figure, apart from those along and across the track |
| `cases_with_direction` | The number behind those. A storm has no direction if it stalled, or just after a long gap (see below) |
| `cases_skipped`, `skipped_by` | Cases that don't count because only some of the compared models forecast them, and how many each missed |
| `cases_unobserved` | Cases that don't count because the track has no fix for that time, posted or filled in, or gives no baseline |
| `left_out` | Each model that's left out, with the storms where it fell short, in ascending order. It's `{}` if there are none, and always with `model=` |
| `rank`, `wind_rank` | By mean track error, and by mean wind error. Ties share a rank |
| `track_km`, `along_km`, `cross_km`, `wind_kt` | The mean sizes of the errors. Distances follow great circles |
| `along_bias_km` | Timing: positive is fast, and negative is slow |
| `cross_bias_km` | Direction: positive is right of the storm's direction of travel, and negative is left |
| `wind_bias_kt` | Positive is too strong |
| `track_skill_percent`, `wind_skill_percent` | How much of the baseline's error the model avoids. Null if the baseline had none |
| `habits` | `runs_slow`, `runs_fast`, `veers_left`, `veers_right`, `too_weak` or `too_strong` |

The storm's motion at a fix, posted or filled in, is measured from the last posted fix that's at least
six hours earlier. It has no direction if there's no such fix, or if that fix is more than 24 hours
earlier or less than 5 km away. Such a case counts in `cases` but not in `cases_with_direction`, and its
`along_km` and `cross_km` are null, for the baseline too. A wobble of 5 km, or a turn within the 24
hours, can still give a misleading direction.

The baseline continues the motion at the round's start along a great circle, at the same wind, however
old or close the earlier fix is.

A habit takes at least ten cases, three quarters of them off by 10 km or 2.5 kt or more in the same way,
and a bias that agrees. For timing and direction, only the cases with a direction count. That isn't a
test of significance, and the rounds of one storm can be enough.

A miss is split by the storm's direction at the one fix that was forecast. So a model that follows a
bend exactly, but late, can show as veering as well as running slow.

## Reading a head-to-head

A rank can't say whether a lead is luck. `GET /head-to-head?model=A&against=B` can help, and shows
where a model lost. Its reply is `{model, against, ranges}`, with a range for each table of
`/tables?model=A&model=B`, on the same cases. A case's *difference* is the size of A's miss minus the
size of B's, so **negative favors A**.

| Field of a range | Meaning |
|-|-|
| `hours`, `cases`, `cases_skipped`, `cases_unobserved` | As in that table |
| `storms` | `{storm, cases, track_km, wind_kt}` for each storm that has a case, by ascending id, with its mean differences |
| `fell_short` | Like `left_out`: the chosen storms where A or B forecast half or fewer of the scorable cases. Only these two models make a case scorable here. Such a storm's shared cases still count |
| `track_km`, `wind_kt` | Each has the fields below |

| Field | Meaning |
|-|-|
| `difference` | The mean over all cases, or null with none |
| `won`, `lost`, `tied` | How many cases have a negative, positive or zero difference |
| `worst` | Up to three cases that A lost, as `{storm, start, difference}`, largest first, then by storm id, then by start |
| `margin` | How far chance could move `difference`, at 95%. Null if fewer than five storms have a case |
| `better` | The model that's ahead, if `difference` is larger in size than `margin`, both as shown, and that model isn't in `fell_short`. Otherwise null |

So a difference of -29.652 km with a margin of 12.054 says that A is probably 18 to 42 km closer. One
of -9.266 with a margin of 62.379 doesn't say which is closer, even if A won 20 cases of 24.

One storm's rounds tend to go wrong together, so the margin treats each storm as one piece of
evidence. With G storms that have a case, n cases, and an unrounded mean difference d:

    margin = t × √( G/(G−1) × Σ (D − c×d)² ) / n

The sum is over those storms, where c is a storm's number of cases and D the total of its
differences. t is Student's two-sided 95% value for G−1 degrees of freedom, to three decimals, and is
2.042 for 30 or more. A verdict has limits:
- A null `better` doesn't mean that the models are equal. There may be too few storms to tell, or the
  one that's ahead may have fallen short.
- Among many pairs and ranges, about one even match in twenty gets a winner by luck. So choose the
  pair, the range and the storms before you look.
- A model that skips can deny its rival a win, by leaving fewer than five storms, or by sitting out
  those where it would have lost most clearly.
- A model that skips under half of each storm doesn't fall short, so it can be called better on the
  rounds that it chose. Look at `cases_skipped`, and at that table's `skipped_by`.

A reply has an item for each storm at each range, so here too, `hours=` helps if it's too large.

## What's proved, and what's tested

The proofs trust the server library's sign-in and store. They don't cover a request that panics, is
too large, or finds the server too busy. These jobs are only tested:
- Measuring one miss: its distance, how far the storm has come and in which direction, and how the
  miss is split along and across that, with which signs.
- Working out the baseline's path, and that none of the trigonometry panics.
- Reading a request's caller, path, query and body, rounding its numbers, and sending the JSON reply.
- Refusing a query parameter that `/tables` or `/head-to-head` doesn't take.
- Saving the same track or cutoff that the analyst sent.
- Letting only admitted members read, and only an admin give out roles.
- Keeping an acknowledged forecast through a crash or a power failure.

The rules below are proved, except where they say otherwise.

**Who may change what.** This is proved for every route, and also checked as each change is saved.
- No route can add, change or remove a forecast except for the model's own team, before the cutoff
  by the server's clock. A cutoff that has passed never moves, and a model never changes teams.
- A forecast or a model is saved only for an account that's a team at that moment.
- Only an analyst or an admin adds a storm or sets a cutoff, and a new cutoff is in the future.
- Only an analyst or an admin opens a storm, and only after all of its cutoffs. It then stays opened,
  and its rounds and forecasts never change.
- No account sets a cutoff or posts a track for a storm that its own model has already entered. An
  analyst who's later made a team can still enter a round whose cutoff they set.

The function that enters a forecast takes each one that those rules allow, and stores it as it is.

**Corrections.** No track comes to have fewer fixes unless `drop_fixes` was true. The one function that
saves a track refuses no other, and changes nothing when it refuses. The reply that it then gives, and
that other refusals come first, are only tested.

**The seal.**
- The functions that read stored forecasts give nothing of a sealed one to anyone but its team.
- Without `model=`, the tables list just the models that entered a chosen, opened storm.
- Other teams' sealed forecasts make no difference to the tables, to who's left out of them, or to the
  reply for a single forecast. Nor do they change a refusal of those, or of a round's list.
- Each item in a round's list is an opened forecast of that round. That the pages have all of them,
  each once, is only tested.

That the other routes and the replies to writes give nothing away is only tested, by sending the same
requests to a server with sealed forecasts and one without. How long a reply takes is neither proved
nor tested.

**The tables.**
- In a default table, no model has a row if it forecast half or fewer of any chosen storm's scorable
  cases. `left_out` has just those models and storms, and every other model is compared. With
  `model=`, nobody is left out. Skipping less than half can still change the ranks.
- The compared models have the same counts and totals as if only they had been named with `model=`.
  That the two tables are then the same in every field but `left_out` is only tested.
- Each round of each chosen, opened storm is looked at once. At each range that one of the compared
  models forecast, it's counted in exactly one of `cases`, `cases_skipped` and `cases_unobserved`, as
  described above. `skipped_by` has just the models that missed a skipped case, and how many.
- Every compared model and the baseline are scored on exactly the cases in `cases`, and on no others.
  `cases_with_direction` is the number behind the figures along and across the track.
- If there are any cases, each compared model has one row, with the means of its own misses, to the
  nearest meter or 0.1 kt. Errors along the track, across it and of wind each go to their own means,
  biases and habits. Ranks and skill come from the exact totals, and the best rank is first. The
  order of tied rows isn't proved.
- A miss is measured from the posted or filled-in fix at exactly the time that was forecast. The
  baseline starts from the posted fix at the round's start, and the last one that's at least six
  hours before.
- A miss, a model's or the baseline's, is split along and across the track just when the last posted
  fix that's at least six hours earlier is at most 24 hours earlier, and is measured as 5 km away or
  more. Measuring that distance is only tested.
- The misses beside a forecast are measured just as the tables' are.

**Gaps.**
- Every point in a gap of up to 12 hours gets a miss from a filled-in fix, and only those points have
  `filled_in`. Nothing is scored before the first fix, after the last, or inside a longer gap.
- A filled-in latitude, longitude and wind are in proportion to the time, rounded as described above,
  and never outside the two fixes' values. The longitude goes the short way around.
- Filling in gaps changes no miss at a posted fix. That miss comes from just that fix, and the last
  posted one that's at least six hours earlier.

**A head-to-head.**
- It's refused if its two models are the same, or a model or a storm is unknown. Any other valid
  request is answered, within the server's limits.
- It has the ranges and the three counts of the table that names both models, and its figures come
  from exactly the rounds that this table scores. Its storms' cases add up to `cases`, and so do
  `won`, `lost` and `tied`.
- Each difference is that of the misses beside the two forecasts. The means, `storms`, `worst`,
  `fell_short` and `better` are as described above, and the margin is its formula's exact value,
  rounded once. That the listed values of t are Student's is only tested.
- No model is called better on fewer than five storms, within the margin, or after falling short in
  a chosen storm. The margin and the verdict are the same whichever model is named first.
- The reply, or its refusal, is exactly the same whatever forecasts are sealed, and whatever other
  models there are or have forecast.

**The date line.** Longitudes are compared the short way around. Moving a whole track and a forecast
east together leaves the forecast's miss and the baseline's exactly the same, wherever the date line
then falls.

**No hindsight.** Each baseline miss, in a table or beside a forecast, is the miss of a prediction
that uses no fix from after the round's start.

**A whole season, only tested.** test/season.py compares the built server's tables and a head-to-head
with an independent calculation, on tracks with gaps and stalls. With 100 storms of 40 rounds, 30 models and 20
ranges, the tables took 0.7 s, a head-to-head 0.3 s, and the server about 120 MB. With all 720 ranges,
a head-to-head of 100 storms took 6 s, and one of 1,000 storms with the longest ids got 507.
