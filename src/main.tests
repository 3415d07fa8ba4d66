// These tests find every route by themselves, including any that's added later.
import server/access_test { Customer }
import server/request_search
import server/scenarios { wait }
import ./helpers/scenes {
  add_model, add_storm, analyst, fix, join_as, point, post_fixes, round_at, set_cutoff, submit,
  with_server,
}

with scenarios

// Gives a team a forecast in a storm that's opened, and one in a storm that's still sealed.
fn set_up_trial(name: Str) -> Customer {
  (ana, entrant) = (analyst("{name}-analyst"), join_as(name, "team"))
  stranger = join_as("{name}-stranger", "waiting")
  expect add_model(entrant.client, name).status() == 201
  for (storm, open_for) in [("{name}-opened", 5s), ("{name}-sealed", 24h)] {
    round = round_at(storm, 6)
    add_storm(ana, storm)
    expect set_cutoff(ana, round, "{Clock.now() + open_for}").status() == 200
    expect submit(entrant.client, round, name, [point(6, 21.0, -60.0)]).status() == 200
  }

  wait(6s)
  fixes = [fix(0, 19.0, -60.0), fix(6, 20.0, -60.0), fix(12, 21.0, -61.0)]
  expect post_fixes(ana, "{name}-opened", fixes).status() == 200

  outside = "/* except /join /login /logout /password /healthz"
  Customer {
    people: [ana, entrant.client],
    staff: [scenes.signed_in("root")],
    staff_only: ["/members/*"],
    refused: [
      (entrant.client, "POST /storms"),
      (entrant.client, "PUT /storms/:storm/track"),
      (entrant.client, "PUT /storms/:storm/rounds/:start"),
      (stranger.client, outside),
    ],
  }
}

// The whole center shares its storms, models and results. forecasts.tests covers what's sealed.
test "each route refuses the roles that may not use it" {
  set_time_limit(5m)
  access_test.run(with_server, set_up_trial, [:shared("/*")])
}

test "no sequence of requests breaks a rule, panics or gets a 500" (seed: request_search.Seed) {
  set_time_limit(5m)
  request_search.run(with_server, seed, set_up_trial)
}
