// What an account may do. A role is stored as its position here, so don't reorder these.
import server/verbs

pub type Role = waiting | team | analyst | admin

// An analyst or an admin.
pub type Analyst = verbs.HasRole<Text, 2>
