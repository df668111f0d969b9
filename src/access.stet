// Who may do what. A server belongs to one organization, whose people all see the same data.
import server/http
import server/verbs

// Each role includes those before it. A member's stored role is its `rank`.
pub table Role | rank: Int {
  responder    | 0
  engineer     | 1
  admin        | 2
}

// A caller who is an engineer or an admin.
pub type Engineer = verbs.HasRole<Text, 1>

// Routes are for people only, unless their group has these options.
pub const people_and_agents = http.Options { caller_kinds: ["_", "team_key"] }
