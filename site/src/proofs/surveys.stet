// A survey never hides a true loyalty, or overstates what's assured.
import ../chains { is_trail, size_of, supports }
import ../grid { Direction }
import ../position { Position }
import ../survey { Survey }
import ./answers {
  assured_followers_come, finishes, is_answer, is_part_of, part_is_forest, support_lasts,
}
import ./chain_facts { passes_on }
import ./tallies { Tally, is_forest }

// The followers that someone will end up with, beyond those who are assured.
pub spec fn gain(survey: Survey, truth: [Int?], cell: Int) -> Int {
  require 0 <= cell < survey.assured.size

  size_of(truth, cell) - survey.assured[cell]
}

pub spec fn covers(survey: Survey, size: Int) -> Bool {
  survey.numbers.size == size
    and survey.chains.size == size
    and survey.assured.size == size
    and survey.backers.size == size
}

// The survey's chains, backers and figures are borne out by this answer.
pub spec fn has_true_figures(survey: Survey, truth: [Int?]) -> Bool {
  covers(survey, truth.size)
    and is_answer(truth, survey.numbers)
    and (every cell in 0..truth.size { 0 <= survey.assured[cell] <= size_of(truth, cell) })
    and (every cell in 0..truth.size { has_true_chain(survey, truth, cell) })
    and (every cell in 0..truth.size { has_space(survey, truth, cell) })
}

spec fn has_true_chain(survey: Survey, truth: [Int?], cell: Int) -> Bool {
  require 0 <= cell < survey.chains.size

  every leader in survey.chains[cell] {
    supports(truth, cell, leader) and size_of(truth, cell) < size_of(truth, leader)
  }
}

// Whatever this courtier has yet to bring, the person whom they truly back has yet to gain.
spec fn has_space(survey: Survey, truth: [Int?], cell: Int) -> Bool {
  require covers(survey, truth.size), 0 <= cell < truth.size

  target = truth[cell] else return true
  0 <= target < truth.size
    and if survey.backers[target].has(cell) {
      survey.numbers[cell] is not none or gain(survey, truth, cell) <= gain(survey, truth, target)
    } else {
      1 + size_of(truth, cell) <= gain(survey, truth, target)
    }
}

// Besides that, every courtier is a backer or a suitor of the person whom they truly back.
pub spec fn foresees(survey: Survey, truth: [Int?]) -> Bool {
  has_true_figures(survey, truth)
    and survey.suitors.size == truth.size
    and every cell, backed in truth {
      if backed is some(target) {
        survey.backers[target].has(cell) or survey.suitors[target].has(cell)
      }
    }
}

pub spec fn is_chain(backs: [Int?], cell: Int, chain: [Int]) -> Bool {
  is_trail(backs, cell, chain)
    and every leader: Int { chain.has(leader) == supports(backs, cell, leader) }
}

pub proof fn chain_ends(backs: [Int?], cell: Int, chain: [Int]) {
  require 0 <= cell < backs.size, is_chain(backs, cell, chain)

  spec end = chain.last() else cell
  claim if is_forest(backs) { 0 <= end < backs.size and backs[end] is none }

  if is_forest(backs) {
    if chain.size > 0 { trail_climbs(backs, cell, chain, chain.size - 1) }
    if backs[end] is some(next) { passes_on(backs, cell, end, next) }
  }
}

proof fn trail_climbs(backs: [Int?], cell: Int, trail: [Int], place: Int) {
  require is_forest(backs), is_trail(backs, cell, trail), 0 <= place < trail.size
  decreases place
  claim every earlier in 0..=place {
    size_of(backs, trail[earlier]) <= size_of(backs, trail[place])
  }

  if place > 0 { trail_climbs(backs, cell, trail, place - 1) }
}

// The survey's chains, backers and figures are those of these arrows.
pub spec fn describes(survey: Survey, backs: [Int?]) -> Bool {
  describes_first(survey, backs, backs.size)
}

// The same, when only the cells before `end` have been entered as backers and added up.
pub spec fn describes_first(survey: Survey, backs: [Int?], end: Int) -> Bool {
  covers(survey, backs.size)
    and (every cell, chain in survey.chains { is_chain(backs, cell, chain) })
    and (every target, backers in survey.backers {
      every cell, backed in backs { backers.has(cell) == (cell < end and backed == some(target)) }
    })
    and if is_forest(backs) {
      every leader, assured in survey.assured {
        assured == by_numbers(backs, survey.numbers).subtotal(leader, end)
      }
    }
}

pub spec fn by_numbers(backs: [Int?], numbers: [Int?]) -> Tally {
  Tally { backs, numbers, measure: :numbers }
}

pub proof fn figures_are_true(survey: Survey, backs: [Int?], truth: [Int?]) {
  require describes(survey, backs), is_answer(truth, survey.numbers), is_part_of(backs, truth)
  claim has_true_figures(survey, truth)

  drawn = by_numbers(backs, survey.numbers)
  part_is_forest(backs, truth)
  prove every cell in 0..truth.size { 0 <= survey.assured[cell] <= size_of(truth, cell) } by {
    assured_followers_come(drawn, truth, cell)
  }

  prove every cell in 0..truth.size {
    every leader in survey.chains[cell] {
      supports(truth, cell, leader) and size_of(truth, cell) < size_of(truth, leader)
    }
  } by {
    support_lasts(backs, truth, cell, leader)
  }

  prove every cell in 0..truth.size { has_space(survey, truth, cell) } by {
    if truth[cell] is some(target) { assured_followers_come(drawn, truth, target) }
  }
}

// What an unnumbered courtier has yet to gain, the first number ahead of them has too.
pub proof fn gain_goes_on(survey: Survey, backs: [Int?], truth: [Int?], cell: Int, steps: Int) {
  require describes(survey, backs), has_true_figures(survey, truth), is_part_of(backs, truth)
  require 0 <= cell < truth.size, 0 <= steps < survey.chains[cell].size
  decreases steps

  spec chain = survey.chains[cell]
  claim every earlier in 0..=steps { 0 <= chain[earlier] < truth.size }
  claim if survey.numbers[cell] is none
      and every earlier in 0..steps { survey.numbers[chain[earlier]] is none } {
    gain(survey, truth, cell) <= gain(survey, truth, chain[steps])
  }

  if steps > 0 { gain_goes_on(survey, backs, truth, cell, steps - 1) }
}

pub spec fn is_plausible(survey: Survey, cell: Int, target: Int) -> Bool {
  require 0 <= cell < survey.numbers.size, 0 <= target < survey.numbers.size

  not survey.closes_circle(cell, target) and survey.overfills(cell, target) is none
}

pub proof fn truth_is_plausible(
  survey: Survey,
  backs: [Int?],
  truth: [Int?],
  cell: Int,
  target: Int,
) {
  require describes(survey, backs), has_true_figures(survey, truth), is_part_of(backs, truth)
  require 0 <= cell < truth.size, backs[cell] is none, truth[cell] == some(target)
  claim is_plausible(survey, cell, target)

  chain = survey.chains[target]
  if chain.find_where(it => survey.numbers[it] is not none) is some(steps) {
    gain_goes_on(survey, backs, truth, target, steps)
  }
}

// Each courtier before `end` is a suitor of everyone whom they could plausibly back.
pub spec fn lists_suitors(
  survey: Survey,
  position: Position,
  suitors: [List<Int>],
  end: Int,
) -> Bool {
  covers(survey, position.marks.size)
    and end <= suitors.size
    and suitors.size == position.marks.size
    and every cell in 0..end {
      every way: Direction {
        if position.choice(cell, way) is some(target) and is_plausible(survey, cell, target) {
          suitors[target].has(cell)
        }
      }
    }
}

// All that deduction needs to know of a survey.
pub spec fn is_sound(survey: Survey, position: Position, truth: [Int?]) -> Bool {
  survey.numbers == position.court.numbers
    and foresees(survey, truth)
    and every cell, backed in truth {
      if position.is_undecided(cell) and backed is some(target) {
        is_plausible(survey, cell, target)
          and survey.chains[cell].is_empty()
          and not survey.backers[target].has(cell)
      }
    }
}

pub proof fn survey_is_sound(survey: Survey, position: Position, backs: [Int?]) {
  require backs == position.backs(),
    survey.numbers == position.court.numbers,
    describes(survey, backs)
  require lists_suitors(survey, position, survey.suitors, backs.size)
  claim every truth: List<Int?> {
    if finishes(truth, position) { is_sound(survey, position, truth) }
  } by {
    prove is_part_of(backs, truth)
    figures_are_true(survey, backs, truth)
    prove every cell, backed in truth {
      if backs[cell] is none and backed is some(target) {
        is_plausible(survey, cell, target) and survey.suitors[target].has(cell)
      }
    } by {
      if backed is some(target) { truth_is_plausible(survey, backs, truth, cell, target) }
    }
  }
}
