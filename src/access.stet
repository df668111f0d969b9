// Who may do what. A server belongs to one organization, whose people all see the same data.
import server/http
import server/saved_state { Tx }
import server/verbs

// Each role includes those before it. A member's stored role is its `rank`.
pub table Role | rank: Int {
  responder    | 0
  engineer     | 1
  admin        | 2
}

// A caller who is an engineer or an admin.
pub type Engineer = verbs.HasRole<Text, 1>

// Routes are for people only, unless their group has these options.
pub const people_and_agents = http.Options { caller_kinds: ["_", "team_key"] }
pub const agents_only = http.Options { caller_kinds: ["team_key"] }

// Returns the id of the key that a change is made with, or none if it's made by a person.
pub fn agent_of(tx: Tx) -> Str? { tx.caller_id.strip_prefix("key:") }
