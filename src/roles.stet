// The roles on the team. server/members keeps each as a rank, and a higher one includes the lower.

// Someone who has just signed up is an outsider. Ranks are saved, so they mustn't change.
pub table Role | rank: Int {
  outsider     | 0
  solver       | 1
  coach        | 2
  head_coach   | 3
}

pub fn role_of(rank: Int) -> Role {
  Role.all.first_where(role => role.rank == rank) else panic("only a Role's rank is ever saved")
}
