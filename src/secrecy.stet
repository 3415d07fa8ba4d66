// Proves that no reply depends on another team's sealed forecast, or on whether there is one.
// Nothing calls this code. A new route that reads forecasts needs a proof here too.
import error
import server/http
import ./choice { Selection }
import ./forecasts
import ./head_to_head
import ./paging { Wanted }
import ./state { ForecastKey, State }
import ./standings
import ./tables

// A refusal can give away a secret too, so those are compared as well.
type Outcome<T> = replied(T) | refused(error.Error)

fn outcome<T>(reply: fn() -> T fails error.Error) -> Outcome<T> {
  :replied(reply() catch refusal { return :refused(refusal) })
}

pub fn a_forecast_keeps_the_seal(
  one: State,
  other: State,
  caller: http.SignedIn<Text>,
  key: ForecastKey,
) -> ProofOnly<Bool> fails nothing {
  proved require one.differs_only_under_seal(other, caller.id)
  claim result

  first = outcome(() => forecasts.forecast_reply(one, caller, key))
  second = outcome(() => forecasts.forecast_reply(other, caller, key))
  proof_only(identical(first, second))
}

// This only covers a refusal, since a proof doesn't know which rows `page` picks. `list_reply`
// claims that each item is an opened forecast, and secrecy.tests compares whole pages.
pub fn a_refused_list_keeps_the_seal(
  one: State,
  other: State,
  member: Text,
  storm: Str,
  start: Moment,
  wanted: Wanted,
) -> ProofOnly<Bool> fails nothing {
  proved require one.differs_only_under_seal(other, member)
  claim result

  first = outcome(() => forecasts.list_reply(one, storm, start, wanted))
  second = outcome(() => forecasts.list_reply(other, storm, start, wanted))
  proof_only(identical(first, second) or (first is :replied(_) and second is :replied(_)))
}

pub fn the_tables_keep_the_seal(
  one: State,
  other: State,
  member: Text,
  selection: Selection,
) -> ProofOnly<Bool> fails nothing {
  proved require one.differs_only_under_seal(other, member)
  claim result

  first = outcome(() => tables.reply(one, selection))
  second = outcome(() => tables.reply(other, selection))
  proof standings.the_standings_keep_the_seal(one, other, member, selection)
  proof_only(identical(first, second))
}

// Nor does a third model make any difference to a head-to-head, even once its storm is opened.
pub fn a_head_to_head_keeps_the_seal(
  one: State,
  other: State,
  member: Text,
  wanted: head_to_head.Wanted,
) -> ProofOnly<Bool> fails nothing {
  proved require one.differs_only_under_seal(other, member)
    or head_to_head.differ_only_outside(one, other, wanted)
  claim result

  first = outcome(() => head_to_head.reply(one, wanted))
  second = outcome(() => head_to_head.reply(other, wanted))
  proof head_to_head.outsiders_change_nothing(one, other, wanted)
  proof_only(identical(first, second))
}
