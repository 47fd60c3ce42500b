// Where support goes. Throughout, `backs[cell]` is the person whom that cell backs, if anyone.

pub fn backed_by(backs: [Int?], cell: Int) -> Int? {
  if 0 <= cell < backs.size { backs[cell] } else { none }
}

// A number of arrows, which has no upper limit.
pub spec data Steps { count: Int }

// Whom you get to by following that many arrows, or none if they run out first.
pub spec fn ahead(backs: [Int?], from: Int, steps: Int) -> Int? {
  decreases steps

  if steps <= 0 { return from }
  cell = try ahead(backs, from, steps - 1)
  if 0 <= cell < backs.size { backs[cell] } else { none }
}

// What it means for someone's support to "eventually reach" a leader. Every claim rests on this.
pub spec fn supports(backs: [Int?], from: Int, leader: Int) -> Bool {
  any steps: Steps {
    steps.count > 0 and ahead(backs, from, steps.count) == some(leader)
  }
}

// The true size of a leader's following.
pub spec fn size_of(backs: [Int?], leader: Int) -> Int {
  opaque

  claim 0 <= result <= backs.size

  range_list(0, backs.size).count(cell => cell != leader and supports(backs, cell, leader))
}

// Whether each of these people is backed by the one before, and the first by `from`.
pub spec fn is_trail(backs: [Int?], from: Int, people: [Int]) -> Bool {
  every place, person in people {
    backer = if place == 0 { from } else { people[place - 1] }
    0 <= backer < backs.size and backs[backer] == some(person)
  }
}

// Everyone whom this person's support reaches, nearest first. A circle is listed once.
pub fn chain(backs: [Int?], from: Int) -> List<Int> {
  claim every leader: Int { result.has(leader) == supports(backs, from, leader) }
  claim is_trail(backs, from, result)
  claim terminates

  var reached = List<Int>(), at = from
  while backed_by(backs, at) is some(next) and not reached.has(next) {
    decreases range_list(0, backs.size).count(cell => not reached.has(cell))
      + Int(0 <= at < backs.size)
    invariant ahead(backs, from, reached.size) == some(at)
    invariant is_trail(backs, from, reached) and at == (reached.last() else from)

    // All that's been reached is supported, and only the arrow at `at` may lead anywhere new.
    invariant every cell in reached { supports(backs, from, cell) }
    invariant from == at or leads_into(backs, from, reached)
    invariant every cell in reached { cell == at or leads_into(backs, cell, reached) }

    spec before = reached
    reached.push(next)
    at = next
    proof arrives(backs, from, next, Steps { count: reached.size })
    proof if 0 <= next < backs.size {
      count_differs_at(
        range_list(0, backs.size),
        next,
        cell => not before.has(cell),
        cell => not reached.has(cell),
      )
    }
  }

  prove every steps: Steps {
    if steps.count > 0 and ahead(backs, from, steps.count) is some(cell) { reached.has(cell) }
  } by {
    never_leaves(backs, from, reached, steps.count)
  }

  reached
}

pub proof fn arrives(backs: [Int?], from: Int, leader: Int, steps: Steps) {
  require steps.count > 0, ahead(backs, from, steps.count) == some(leader)
  claim supports(backs, from, leader)
}

spec fn leads_into(backs: [Int?], cell: Int, group: [Int]) -> Bool {
  if 0 <= cell < backs.size and backs[cell] is some(next) { group.has(next) } else { true }
}

// Support that enters a group which no arrow leaves stays there for ever.
proof fn never_leaves(backs: [Int?], from: Int, group: [Int], steps: Int) {
  require leads_into(backs, from, group), every cell in group { leads_into(backs, cell, group) }
  decreases steps
  claim if steps > 0 and ahead(backs, from, steps) is some(cell) { group.has(cell) }

  if steps > 0 { never_leaves(backs, from, group, steps - 1) }
}

pub fn follows(backs: [Int?], cell: Int, leader: Int) -> Bool {
  // Nobody is their own follower, even in a circle.
  claim result == (cell != leader and supports(backs, cell, leader))

  cell != leader and chain(backs, cell).has(leader)
}

// How many followers a leader has, counting followers of followers.
pub fn following(backs: [Int?], leader: Int) -> Int {
  claim result == size_of(backs, leader)

  var count = 0
  for cell in 0..backs.size {
    if follows(backs, cell, leader) { count += 1 }
  }

  count
}

pub fn is_in_circle(backs: [Int?], cell: Int) -> Bool {
  claim result == supports(backs, cell, cell)

  chain(backs, cell).has(cell)
}
