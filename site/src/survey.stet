// The facts about a position that deductions start from.
import ./chains { chain }
import ./position { Position }

pub data Survey {
  numbers: List<Int?>,
  // Everyone whom each person's support reaches, nearest first.
  chains: List<List<Int>>,
  // The followers that each person is sure of, counting a numbered backer's number in full.
  promised: List<Int>,
  // Who backs each person already.
  backers: List<List<Int>>,
  // Who is free to back each person, without closing a circle or overfilling a number.
  suitors: List<List<Int>>,
}

pub fn Survey.new(position: Position) -> Survey {
  backs = position.backs()
  var survey = Survey {
    numbers: position.court.numbers,
    chains: List.filled_by(backs.size, cell => chain(backs, cell)),
    promised: List.filled(backs.size, 0),
    backers: List.filled(backs.size, List<Int>()),
    suitors: List.filled(backs.size, List<Int>()),
  }

  for cell, backed in backs {
    if backed is some(target) { survey.backers[target].push(cell) }
    survey.add_promise(cell)
  }

  for cell in 0..backs.size {
    for target in position.choices(cell) {
      if not survey.closes_circle(cell, target) and survey.overfills(cell, target) is none {
        survey.suitors[target].push(cell)
      }
    }
  }

  survey
}

// A promise stops at the first number that it meets, since that number speaks for it from there on.
fn Survey.add_promise(edit self, cell: Int) {
  amount = 1 + (@numbers[cell] else 0)
  for leader in @chains[cell] {
    @promised[leader] += amount
    if @numbers[leader] is not none { break }
  }
}

// The fewest people that this courtier brings to whomever they back, counting themselves.
pub fn Survey.party(self, cell: Int) -> Int { 1 + (@numbers[cell] else @promised[cell]) }

// How many more followers this person's number has space for.
pub fn Survey.space(self, cell: Int) -> Int? { (try @numbers[cell]) - @promised[cell] }

pub fn Survey.closes_circle(self, cell: Int, target: Int) -> Bool { @chains[target].has(cell) }

// The person whose number would be passed if `cell` backed `target`, if there is one.
pub fn Survey.overfills(self, cell: Int, target: Int) -> Int? {
  leader = if @numbers[target] is none {
    try @chains[target].first_where(it => @numbers[it] is not none)
  } else {
    target
  }

  if @party(cell) > (try @space(leader)) { leader } else { none }
}
