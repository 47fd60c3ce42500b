// Works out how the numbers beyond a dead end would be overfilled. Deduction only needs to know
// that they would be, so this is left until a reason is shown.
import ./position { Position }
import ./survey { Survey }

pub data Overflow {
  wearer: Int,
  space: Int,
  // The fewest who would arrive. Like the space, it counts assured followers, drawn or not.
  arriving: Int,
  // Those who would join on the way, with the followers that they have already.
  picked_up: List<Int>,
}

// One for each number that could be the first to get this courtier's support, if they backed the
// target. The least overfilled comes first, and ties are in reading order.
pub fn overflows(position: Position, cell: Int, target: Int) -> List<Overflow> {
  survey = Survey(position)
  cells = position.court.grid.cells()
  found = cells.filter_map(wearer => {
    space = try survey.space(wearer)
    trail = try lightest_trail(position, survey, cell, target, wearer)
    picked_up =
      cells.filter(other => trail.recruits.any(it => it == other or survey.chains[other].has(it)))

    Overflow { wearer, space, arriving: trail.party, picked_up }
  })

  found.sorted_by(it => (it.arriving - it.space, it.wearer))
}

// Support that has got as far as `at`. Each undecided courtier that it passes is a recruit, and
// adds their whole party. Anyone else is counted already, in a recruit's party or by the wearer.
data Trail { at: Int, party: Int, recruits: List<Int> = [] }

// Returns none if the support can't get to the wearer without a circle, or another number first.
fn lightest_trail(
  position: Position,
  survey: Survey,
  cell: Int,
  target: Int,
  wearer: Int,
) -> Trail? {
  if wearer == cell or survey.closes_circle(cell, wearer) { return none }

  var trails: List<Trail> = [Trail { at: target, party: survey.party(cell) }]
  var passed: List<Int> = [cell]
  while trails.find_min_by(it => it.party) is some(lightest) {
    trail = trails.remove(lightest)
    at = trail.at
    if at == wearer { return trail }
    if passed.has(at) or survey.numbers[at] is not none or survey.closes_circle(at, wearer) {
      continue
    }

    passed.push(at)
    for next in position.choices(at) {
      party = trail.party + survey.party(at)
      trails.push(Trail { at: next, party, recruits: trail.recruits + [at] })
    }

    if position.backed_by(at) is some(next) { trails.push(Trail { ..trail, at: next }) }
  }

  none
}
