// Who may do what. A handler names the role that it needs in its first parameter.
import server/verbs

// Each role includes those before it. A case's position is the number that's stored with an
// account, so don't move them.
pub type Role = agent | merchandiser | producer

pub const producer_rank = 2
pub const merchandiser_rank = 1
pub const agent_rank = 0

claim Int(Role.producer) == producer_rank and Int(Role.merchandiser) == merchandiser_rank
claim Int(Role.agent) == agent_rank

pub type Producer = verbs.HasRole<Text, producer_rank>

// A merchandiser or a producer. Agents work for other companies.
pub type InHouse = verbs.HasRole<Text, merchandiser_rank>

pub fn role_of(rank: Int) -> Role { Role.all[rank] }

// Whether someone may see a model's pay and times, and enter their availability.
pub fn speaks_for(user_id: Str, rank: Int, models_agent: Str) -> Bool {
  rank >= producer_rank or (rank == agent_rank and user_id == models_agent)
}

pub fn may_change(user_id: Str, rank: Int, requested_by: Str) -> Bool {
  rank >= producer_rank or user_id == requested_by
}
