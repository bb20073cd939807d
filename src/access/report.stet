// What a coach may see of other people, for the stall report.
part of access

// This is the only way to see someone else's grid. It leaves out those who have left the team.
pub fn standings_for(
  state: State,
  _: Coach,
  people: Members,
  puzzle_id: Str,
  idle_since: Moment,
) -> List<(Member, Standing)> {
  puzzle = find_puzzle(state, puzzle_id)
  tips = state.tips.all().under(puzzle_id).values().map(stored => read_row(stored).tip)
  state.grids.all().under(puzzle_id).values().filter_map(stored => {
    member = try people.get(stored.owner)
    if member.role < Role.solver.rank { return none }
    attempt = read_row(stored)
    (member, Standing(puzzle, tips, attempt, is_idle: attempt.progressed_at <= idle_since))
  })
}

// Those whose role is exactly solver and who have no grid for the puzzle, in the order they joined.
pub fn not_started_for(state: State, _: Coach, people: Members, puzzle_id: Str) -> List<Member> {
  people.list().items.filter(member => {
    member.role == Role.solver.rank and not state.grids.has((puzzle_id, member.id))
  })
}
