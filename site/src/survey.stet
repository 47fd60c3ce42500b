// The facts about a position that deductions start from.
import ./chains { chain }
import ./position { Position }
import ./proofs/answers { finishes }
import ./proofs/surveys {
  by_numbers, chain_ends, covers, describes, describes_first, is_chain, is_plausible, is_sound,
  lists_suitors, survey_is_sound,
}
import ./proofs/tallies { is_forest }

pub data Survey {
  numbers: List<Int?>,
  // Everyone whom each person's support reaches, nearest first.
  chains: List<List<Int>>,
  // The followers that each person is sure of. A numbered backer counts for just their number, even
  // if their following has outgrown it. The hall's promises don't, and are in promises.stet.
  assured: List<Int>,
  // Who backs each person already.
  backers: List<List<Int>>,
  // Who is free to back each person, without closing a circle or overfilling a number.
  suitors: List<List<Int>>,
}

pub fn Survey.new(position: Position) -> Survey {
  claim every truth: List<Int?> {
    if finishes(truth, position) { is_sound(result, position, truth) }
  }

  backs = position.backs()
  var survey = Survey.of_arrows(position.court.numbers, backs)
  survey.suitors = survey.find_suitors(position)
  proof survey_is_sound(survey, position, backs)
  survey
}

// All of a survey but its suitors, who are found from the rest.
fn Survey.of_arrows(numbers: [Int?], backs: [Int?]) -> Survey {
  proved require numbers.size == backs.size
  claim result.numbers == numbers and describes(result, backs)

  var survey = Survey {
    numbers,
    chains: List.filled_by(backs.size, cell => chain(backs, cell)),
    assured: List.filled(backs.size, 0),
    backers: List.filled(backs.size, List<Int>()),
    suitors: [],
  }

  for cell, backed in backs {
    invariant survey.numbers == numbers and describes_first(survey, backs, cell)

    if backed is some(target) { survey.backers[target].push(cell) }
    survey.add_assured(cell, proof_only(backs))
  }

  survey
}

fn Survey.find_suitors(self, position: Position) -> List<List<Int>> {
  proved require covers(self, position.marks.size)
  claim lists_suitors(self, position, result, position.marks.size)

  var suitors = List.filled(position.marks.size, List<Int>())
  for cell in 0..position.marks.size {
    invariant lists_suitors(self, position, suitors, cell)

    choices = position.choices(cell)
    for index, target in choices {
      invariant lists_suitors(self, position, suitors, cell)
      invariant every it in choices[..index] {
        if is_plausible(self, cell, it) { suitors[it].has(cell) }
      }

      if not @closes_circle(cell, target) and @overfills(cell, target) is none {
        suitors[target].push(cell)
      }
    }
  }

  suitors
}

// Support stops at the first number that it meets, since that number speaks for it from there on.
fn Survey.add_assured(edit self, cell: Int, backs: ProofOnly<[Int?]>) {
  proved require covers(self, backs.size),
    0 <= cell < backs.size,
    is_chain(backs, cell, @chains[cell])
  spec tally = by_numbers(backs, old @numbers)
  claim identical(self, Survey { ..old self, assured: @assured }) and covers(self, backs.size)
  claim if is_forest(backs) {
    every it, assured in @assured { assured == (old @assured)[it] + tally.part(cell, it) }
  }

  proof chain_ends(backs, cell, @chains[cell])
  amount = 1 + (@numbers[cell] else 0)
  for place, leader in @chains[cell] {
    invariant if is_forest(backs) {
      at = if place == 0 { cell } else { @chains[cell][place - 1] }
      every it, assured in @assured {
        still_due = if tally.counts(at, it) { amount } else { 0 }
        assured + still_due == (old @assured)[it] + tally.part(cell, it)
      }
    }

    @assured[leader] += amount
    if @numbers[leader] is not none { break }
  }
}

// The fewest people that this courtier brings to whomever they back, counting themselves.
pub fn Survey.party(self, cell: Int) -> Int { 1 + (@numbers[cell] else @assured[cell]) }

// How many more followers this person's number has space for.
pub fn Survey.space(self, cell: Int) -> Int? { (try @numbers[cell]) - @assured[cell] }

pub fn Survey.closes_circle(self, cell: Int, target: Int) -> Bool { @chains[target].has(cell) }

// The person whose number would be passed if `cell` backed `target`, if there is one.
pub fn Survey.overfills(self, cell: Int, target: Int) -> Int? {
  leader = if @numbers[target] is none {
    try @chains[target].first_where(it => @numbers[it] is not none)
  } else {
    target
  }

  if @party(cell) > (try @space(leader)) { leader } else { none }
}
