// Short ways to write positions, tracks and callers in tests.
import server/members
import server/saved_state { Tx }
import ../globe { Latitude, Longitude, Position }
import ../roles { Role }
import ../state { database }
import ../tracks { Fix, Observation, Track, Wind }

pub fn fix_at(lat: Latitude, lon: Longitude, wind: Wind = 50) -> Fix {
  Fix { position: Position { lat, lon }, wind }
}

pub fn at_hour(hour: Int) -> Moment { Moment.epoch() + 1h * hour }

pub fn track_of(fixes: [(Int, Fix)]) -> Track {
  Track { fixes: fixes.map(((hour, fix)) => Observation { time: at_hour(hour), fix }) }
}

// A change by the only member. `began_as` is their role when the request began, if that differs.
pub fn member_tx(name: Str, role: Role, now: Moment, began_as: Role? = none) -> Tx {
  var joining = saved_state.fake_tx("", now)
  id = members.add_account(edit joining, name, members.no_password(), database).to_member().id
  members.set_role(edit joining, id, Int(role), members.allowed_by_app(), database)
  var tx = saved_state.fake_tx(id, now, Int(began_as else role))
  tx.members = joining.members
  tx
}
