# Storm Track Forecast Trials

This is an HTTP service for a weather center that wants to know which of its rival models predicts
storms best. It keeps each forecast sealed until the storm is over. It then ranks the models, and shows
whether each one's errors are of direction, timing or strength.

## How a trial goes

1. People join, and an admin makes each of them a *team* or an *analyst*. A team registers its models.
2. An analyst adds a storm and its rounds. A *round* is one occasion for forecasting the storm. Its
   *start* is the time that its forecasts count from, and its *cutoff* is the deadline for sending them.
3. Before each cutoff, a team sends a *forecast* for each of its models. That gives the storm's position
   and wind at one or more *ranges*, such as 12 and 24 hours after the start. The forecast is *sealed*,
   so nobody else can see it.
4. After the last cutoff, an analyst posts the observed *track*. That's a list of *fixes*, each with the
   storm's real position and wind at one time. This *opens* the storm, and its forecasts can be read.
5. The service measures each forecast's *miss*, and makes a table for each range. It compares the models
   with each other, and with a *baseline* that simply continues the storm's recent motion.

## Running it

Build the server, and start it with the first admin's name and password.

    stet build
    ADMIN_NAME=root ADMIN_PASSWORD='a long password' tmp/main

It listens on `HOST`:`PORT` (127.0.0.1:8080), and keeps its data in the folder `DATA` (data). If a
data file is cut short, as by a bad copy, it starts without the later changes, and only its log says so.

Run this in another shell to play a whole trial, with a cutoff five seconds away. It needs curl and
python3, and a server that has no data yet.

```sh
api() { curl -s -X "$1" "127.0.0.1:8080$2" -H "Authorization: Bearer $token" ${3:+--json "$3"}; echo; }
field() { python3 -c "import json, sys; print(json.load(sys.stdin)['$1'])"; }
admin=$(curl -s 127.0.0.1:8080/login --json '{"name":"root","password":"a long password"}' | field token)
joined=$(curl -s 127.0.0.1:8080/join --json '{"name":"ann","password":"another password"}')
round=/storms/ida/rounds/2025-09-01T06:00:00Z
cutoff=$(python3 -c 'from time import *; print(strftime("%FT%TZ", gmtime(time() + 5)))')

token=$admin
api PUT "/members/$(echo "$joined" | field id)/role" '{"role":"team"}'
api POST /storms '{"id":"ida","name":"Ida"}'
api PUT $round "{\"cutoff\":\"$cutoff\"}"

token=$(echo "$joined" | field token)
api POST /models '{"id":"gale"}'
api PUT $round/forecasts/gale '{"points":[{"hours":12,"lat":16.5,"lon":179.8,"wind_kt":70}]}'

sleep 6
token=$admin
api PUT /storms/ida/track '{"fixes":[
  {"time":"2025-09-01T00:00:00Z","lat":15.0,"lon":177.5,"wind_kt":55},
  {"time":"2025-09-01T06:00:00Z","lat":15.2,"lon":178.2,"wind_kt":60},
  {"time":"2025-09-01T18:00:00Z","lat":16.3,"lon":-179.6,"wind_kt":75}]}'
api GET /tables
```

The last line prints this table, which is spread over several lines here.

```json
{"models":["gale"],"tables":[{
  "hours":12,"cases":1,"cases_with_direction":1,"cases_skipped":0,"cases_unobserved":0,
  "skipped_by":{},"left_out":{},
  "baseline":{"track_km":115.820,"along_km":111.635,"cross_km":30.853,"wind_kt":15.0,
    "along_bias_km":-111.635,"cross_bias_km":30.853,"wind_bias_kt":-15.0},
  "rows":[{"model":"gale","rank":1,"wind_rank":1,
    "track_skill_percent":41.5,"wind_skill_percent":66.7,"habits":[],
    "means":{"track_km":67.756,"along_km":46.730,"cross_km":49.063,"wind_kt":5.0,
      "along_bias_km":-46.730,"cross_bias_km":-49.063,"wind_bias_kt":-5.0}}]}]}
```

It's for the range of 12 hours, and its one case is Ida's only round. Each model has a row, with the
best first. Gale's `track_km` says that it missed by 68 km. The baseline missed by 116 km, so gale
avoided 41.5% of that error, which is its *skill*. Its three biases are negative, so it was 47 km behind
the storm, 49 km to the left of its path, and 5 kt too weak. One case is too few to show a habit.
[Reading the tables](#reading-the-tables) explains every field.

## The API

Anyone can join, and is `waiting` until an admin makes them a `team` or an `analyst`. Those and admins
are *admitted*. An admin can do all that an analyst can, and neither can compete. A team that's
given one of those roles can't set the cutoffs or post the track of a storm that it entered. Nor can
it finish a forecast or a model that it had begun to send: that gets 403, and nothing is saved.

| Route | Who | Body |
|-|-|-|
| `POST /join`, `POST /login` | anyone | `{name, password}`. The reply has a bearer `token` |
| `POST /logout` | signed in | |
| `POST /password` | signed in | `{password, new_password}` |
| `GET /members` | admin | |
| `PUT /members/:id/role` | admin | `{role}` |
| `POST /models` | team | `{id}` |
| `POST /storms` | analyst | `{id, name}` |
| `PUT /storms/:storm/rounds/:start` | analyst | `{cutoff}`. Adds a round, or moves a cutoff that hasn't passed |
| `PUT /storms/:storm/rounds/:start/forecasts/:model` | the model's team | `{points: [{hours, lat, lon, wind_kt}]}`. It can be replaced until the cutoff |
| `PUT /storms/:storm/track` | analyst | `{fixes: [{time, lat, lon, wind_kt}]}`, and optionally `drop_fixes`. After the last cutoff, this *opens* the storm for good. Send it again to correct it |
| `GET /models`, `/storms`, `/storms/:storm/rounds`, `/storms/:storm/track` | admitted | |
| `GET /storms/:storm/rounds/:start/forecasts` | admitted, once opened | Each point has its `miss` and the `baseline_miss`, and `"filled_in": true` if it's scored in a gap |
| `GET /storms/:storm/rounds/:start/forecasts/:model` | the same, or its team at any time | |
| `GET /tables?model=…&storm=…&hours=…` | admitted | Each filter is optional, and can be repeated |
| `GET /head-to-head?model=…&against=…` | admitted | Two different models, each given once. It takes the tables' `storm` and `hours` too |
| `GET /healthz` | anyone | |

Times are RFC 3339, and a point's `hours` count from its round's `:start`. North and east are
positive, and a longitude may be -180 to 360. A list is `{items, next}`, and takes `limit` and
`from`, which is the last page's `next`. A refusal is `{error, message}`.

On `/tables` and `/head-to-head`, a query parameter that the route doesn't take, such as `storms=`,
gets 400, with a message that names it. That comes after a 401 or a 403, and before the 404 for an
unknown model or storm. Other routes ignore such a parameter.

## Accounts

- Nobody can change an admin's role. So an admin can't be removed, and a team that's made one can never
  enter its models again.
- An analyst who's later made a team can enter a round whose cutoff they set.
- Two names can look alike, as with a Cyrillic "а". So ask a member for their id before you give a role.
- A token ends 30 days after its login, even if it's in use. An account has up to 20, and another login
  ends the one that was used least recently. So have a script log in again when it gets 401.
- While someone guesses at a team's password, most of its logins from that same address get 429.

## Cutoffs

- A cutoff may follow the times that are forecast, so that a past storm can be replayed. Teams may
  then know what happened, so in a live trial, set each cutoff soon after its round's start.
- An analyst may close a round without notice, by bringing its cutoff forward. So enter early: you
  can replace a forecast until the round closes.
- The server's clock decides what's late. If it's set back to before a cutoff, that round takes
  forecasts again, unless its storm is opened. So keep that clock right.
- A storm takes no new round once its track is posted, even by mistake, and nothing undoes that. So
  post it when the storm is over.

## Correcting a track

A correction replaces the whole track, so send every fix, and not just those that changed. One with
fewer fixes than the stored track gets 409 `fewer_fixes` and changes nothing, unless its body has
`"drop_fixes": true`. That field is optional, is true or false, and has no other effect. Every other
refusal comes first.

Only the number of fixes is checked, so a wrong correction with enough of them is still accepted. No
route shows the old track, or that it changed, so save a copy before you correct it.

## Gaps in the observed track

If a time has no fix, but lies between two consecutive fixes that are at most 12 hours apart, the
storm is taken to have gone steadily from one to the other. Its latitude, longitude and wind each
change in proportion to the time, and the longitude goes the short way around. Each change from the
earlier fix is rounded to 0.0001° or 0.1 kt, and a half to the even digit. Nothing is filled in before
the first fix, after the last, or in a longer gap.

A forecast for such a time is scored like any other: beside the forecast, in the tables and who's left
out of them, and in a head-to-head. Its point has `"filled_in": true`, and other points don't have
that field. A storm's track still shows only the fixes that were posted. The rule has limits:
- A turn or a peak of wind inside a gap is missed, so post a fix there if it matters.
- The baseline needs a posted fix at the round's start, since a filled-in one would tell it where the
  storm went next. Without one, the round's points have no `baseline_miss`, and its cases are
  unobserved. So post a fix at each round's start.

## Reading the tables

There's a table for each range. A *case* is one round of one storm. It counts only if every model
that the table compares forecast it, and the track can score it.

`models` lists the ones named with `model=`, and those are all compared. Without `model=`, it lists
every model with an opened forecast in the chosen storms, and each range chooses among them:
- A storm's *scorable cases* are its rounds that the track can score at that range, and that at least
  one model forecast there. Only the chosen, opened storms count.
- A model is compared only if it forecast more than half of the scorable cases in every storm that
  has any. Exactly half is too few.
- Otherwise it's *left out*. It has no row, and no part in any count or in `skipped_by`. If every
  model is left out, the table has its four counts at 0, no rows and a null baseline.

So a model that skips a storm loses its rank, and the others keep their cases. To rank a model that
joined late or retired, choose its storms with `storm=`. The rule has limits:
- Skipping under half of a storm still removes those cases for everyone, and several models can each
  skip a different part. That can improve a rank, and a team's spare model can do the skipping.
  `skipped_by` shows which model did.
- A table made with `model=` can still lose a whole storm.
- A case is scorable even if only a left-out model forecast it. So a storm that just one model
  entered leaves all the others out, until you choose other storms or name the models.

`left_out` lists every storm, so with many models, storms and ranges a reply can be too large, and
gets 507. `hours=` helps, since it asks for fewer tables.

| Field | Meaning |
|-|-|
| `cases` | The number of cases behind every figure, apart from those along and across the track |
| `cases_with_direction` | The number behind those. A storm has no direction if it stalled, or just after a long gap (see below) |
| `cases_skipped`, `skipped_by` | Cases that don't count because only some of the compared models forecast them, and how many each missed |
| `cases_unobserved` | Cases that don't count because the track has no fix for that time, posted or filled in, or gives no baseline |
| `left_out` | Each model that's left out, with the storms where it fell short, in ascending order. It's `{}` if there are none, and always with `model=` |
| `rank`, `wind_rank` | By mean track error, and by mean wind error. Ties share a rank |
| `track_km`, `along_km`, `cross_km`, `wind_kt` | The mean sizes of the errors. Distances follow great circles |
| `along_bias_km` | Timing: positive is fast, and negative is slow |
| `cross_bias_km` | Direction: positive is right of the storm's direction of travel, and negative is left |
| `wind_bias_kt` | Positive is too strong |
| `track_skill_percent`, `wind_skill_percent` | How much of the baseline's error the model avoids. Null if the baseline had none |
| `habits` | `runs_slow`, `runs_fast`, `veers_left`, `veers_right`, `too_weak` or `too_strong` |

The storm's motion at a fix, posted or filled in, is measured from the last posted fix that's at least
six hours earlier. It has no direction if there's no such fix, or if that fix is more than 24 hours
earlier or less than 5 km away. Such a case counts in `cases` but not in `cases_with_direction`, and its
`along_km` and `cross_km` are null, for the baseline too. A wobble of 5 km, or a turn within the 24
hours, can still give a misleading direction.

The baseline continues the motion at the round's start along a great circle, at the same wind, however
old or close the earlier fix is.

A habit takes at least ten cases, three quarters of them off by 10 km or 2.5 kt or more in the same way,
and a bias that agrees. For timing and direction, only the cases with a direction count. That isn't a
test of significance, and the rounds of one storm can be enough.

A miss is split by the storm's direction at the one fix that was forecast. So a model that follows a
bend exactly, but late, can show as veering as well as running slow.

## Reading a head-to-head

A rank can't say whether a lead is luck. `GET /head-to-head?model=A&against=B` can help, and shows
where a model lost. Its reply is `{model, against, ranges}`, with a range for each table of
`/tables?model=A&model=B`, on the same cases. A case's *difference* is the size of A's miss minus the
size of B's, so **negative favors A**.

| Field of a range | Meaning |
|-|-|
| `hours`, `cases`, `cases_skipped`, `cases_unobserved` | As in that table |
| `storms` | `{storm, cases, track_km, wind_kt}` for each storm that has a case, by ascending id, with its mean differences |
| `fell_short` | Like `left_out`: the chosen storms where A or B forecast half or fewer of the scorable cases. Only these two models make a case scorable here. Such a storm's shared cases still count |
| `track_km`, `wind_kt` | Each has the fields below |

| Field | Meaning |
|-|-|
| `difference` | The mean over all cases, or null with none |
| `won`, `lost`, `tied` | How many cases have a negative, positive or zero difference |
| `worst` | Up to three cases that A lost, as `{storm, start, difference}`, largest first, then by storm id, then by start |
| `margin` | How far chance could move `difference`, at 95%. Null if fewer than five storms have a case |
| `better` | The model that's ahead, if `difference` is larger in size than `margin`, both as shown, and that model isn't in `fell_short`. Otherwise null |

So a difference of -29.652 km with a margin of 12.054 says that A is probably 18 to 42 km closer. One
of -9.266 with a margin of 62.379 doesn't say which is closer, even if A won 20 cases of 24.

One storm's rounds tend to go wrong together, so the margin treats each storm as one piece of
evidence. With G storms that have a case, n cases, and an unrounded mean difference d:

    margin = t × √( G/(G−1) × Σ (D − c×d)² ) / n

The sum is over those storms, where c is a storm's number of cases and D the total of its
differences. t is Student's two-sided 95% value for G−1 degrees of freedom, to three decimals, and is
2.042 for 30 or more. A verdict has limits:
- A null `better` doesn't mean that the models are equal. There may be too few storms to tell, or the
  one that's ahead may have fallen short.
- Among many pairs and ranges, about one even match in twenty gets a winner by luck. So choose the
  pair, the range and the storms before you look.
- A model that skips can deny its rival a win, by leaving fewer than five storms, or by sitting out
  those where it would have lost most clearly.
- A model that skips under half of each storm doesn't fall short, so it can be called better on the
  rounds that it chose. Look at `cases_skipped`, and at that table's `skipped_by`.

A reply has an item for each storm at each range, so here too, `hours=` helps if it's too large. With
all 720 ranges, a head-to-head of 100 storms took 6 s, and one of 1,000 storms with the longest ids
got 507.

## What's proved

`stet prove` proves these rules for every input. The proofs trust the server library's sign-in and
store. They don't cover a request that panics, is too large, or finds the server too busy.

- **Changes.** On every route, only a team adds a model, and only that team changes its forecasts,
  before their cutoffs. Only an analyst or an admin adds a storm, sets a cutoff or posts a track, and
  never for a storm that their own model has already entered. A new cutoff is in the future, and one
  that has passed never moves. A storm opens only after all of its cutoffs, and its rounds and forecasts
  then never change. No track comes to have fewer fixes without `drop_fixes`.
- **The seal.** Stored forecasts can only be read through functions that give a sealed one to nobody
  but its team. Other teams' sealed forecasts make no difference to the tables, a head-to-head or the
  reply for one forecast. A round's list has only opened forecasts.
- **The tables.** A default table leaves out just the models that forecast half or fewer of a chosen
  storm's scorable cases, and the others have the same counts and totals as if only they were named.
  Each case is counted once, and the compared models and the baseline are scored on exactly those in
  `cases`. The means, ranks, skill and habits follow from the misses that are shown beside the forecasts.
- **A head-to-head.** It rests on the cases of the table that names both models, and no third model
  affects it. Its figures and verdicts follow from their misses as described above. The margin and the
  verdict are the same whichever model is named first.
- **Gaps and direction.** Just the gaps of up to 12 hours are filled in, as described above, and that
  changes no miss at a posted fix. A miss is split along and across the track just when the earlier fix
  is at most 24 hours old, and is measured as 5 km away or more.
- **The date line.** Moving a track and a forecast east together changes neither the forecast's miss
  nor the baseline's, wherever the date line then falls.
- **No hindsight.** The baseline's prediction uses no fix from after the round's start.

## What's only tested

`stet test --scripts` tests these jobs, which no proof covers.

- The trigonometry measures distances and directions, splits a miss with the right signs, and works out
  the baseline's path, all without panicking.
- A request's caller, path, query and body are read correctly, with their numbers rounded, and the reply
  is sent as JSON. An unknown filter is refused, and refusals have the order and the codes given above.
- Only admitted members can read, and only an admin gives out roles.
- The track or cutoff that's saved is the one that was sent, and an acknowledged forecast survives a
  crash or a power failure.
- The other routes, and the replies to writes, give away nothing of a sealed forecast.
- The pages of a round's list have each of its forecasts once, and tied rows are in the order of their ids.
- A default table matches the one that names its compared models in every field but `left_out`.
- The values of t in a margin are Student's.
- A whole season's tables and a head-to-head match an independent calculation, in test/season.py. With
  100 storms of 40 rounds, 30 models and 20 ranges, the tables took 0.7 s, a head-to-head took 0.3 s,
  and the server used about 120 MB.

Whether the time that a reply takes can give away a sealed forecast is neither proved nor tested.
