// How a following can be added up from its parts. Deduction's arithmetic rests on this.
import ../chains { size_of, supports }
import ../room { Measure }
import ./chain_facts { first_step, is_with, passes_on, stays_in_circle }

// Everyone backs someone with a larger following. That's so whenever there are no circles, and it
// lets a proof go along a chain in either direction.
pub spec fn is_forest(backs: [Int?]) -> Bool {
  every cell, backed in backs {
    if backed is some(next) {
      0 <= next < backs.size and size_of(backs, cell) < size_of(backs, next)
    }
  }
}

// The same, of one leader's following alone. There may be circles elsewhere.
pub spec fn is_tree(backs: [Int?], leader: Int) -> Bool {
  every cell, backed in backs {
    if backed is some(next) and is_with(backs, next, leader) {
      size_of(backs, cell) < size_of(backs, next)
    }
  }
}

pub proof fn end_has_tree(backs: [Int?], end: Int) {
  require 0 <= end < backs.size, backs[end] is none
  claim is_tree(backs, end)

  prove every cell, backed in backs {
    if backed is some(next) and is_with(backs, next, end) {
      size_of(backs, cell) < size_of(backs, next)
    }
  } by {
    if backed is some(next) and is_with(backs, next, end) {
      stays_in_circle(backs, next, end)
      first_step(backs, end, next)
      leader_has_more(backs, cell, next)
    }
  }
}

pub proof fn backer_has_tree(backs: [Int?], backer: Int, leader: Int) {
  require is_tree(backs, leader), 0 <= backer < backs.size, backs[backer] == some(leader)
  claim is_tree(backs, backer)

  prove every backed in backs {
    if backed is some(next) and is_with(backs, next, backer) { is_with(backs, next, leader) }
  } by {
    if backed is some(next) { passes_on(backs, next, backer, leader) }
  }
}

pub proof fn leader_has_more(backs: [Int?], cell: Int, next: Int) {
  require 0 <= cell < backs.size, backs[cell] == some(next), not supports(backs, next, next)
  claim size_of(backs, cell) < size_of(backs, next)

  counts_more(backs, cell, next, backs.size)
}

proof fn counts_more(backs: [Int?], cell: Int, next: Int, end: Int) {
  require 0 <= cell < backs.size,
    backs[cell] == some(next),
    not supports(backs, next, next),
    0 <= end
  decreases end
  claim range_list(0, end).count(it => it != cell and supports(backs, it, cell)) + Int(cell < end)
    <= range_list(0, end).count(it => it != next and supports(backs, it, next))

  if end > 0 {
    counts_more(backs, cell, next, end - 1)
    passes_on(backs, end - 1, cell, next)
  }
}

// A way of counting followers. By `:numbers`, a number stands for all who are behind its wearer.
pub spec data Tally { backs: [Int?], numbers: [Int?], measure: Measure }

// The number that stands for everyone behind this cell, if the tally looks no further.
pub spec fn Tally.stops_at(self, cell: Int) -> Int? {
  if @measure == :numbers and 0 <= cell < @numbers.size { @numbers[cell] } else { none }
}

pub spec fn Tally.weight(self, cell: Int) -> Int { 1 + (@stops_at(cell) else 0) }

// Whether this cell's support gets to the leader without being stopped at a number.
pub spec fn Tally.counts(self, cell: Int, leader: Int) -> Bool {
  decreases @backs.size - size_of(@backs, cell)
  claim if result { size_of(@backs, cell) < size_of(@backs, leader) }

  if not (0 <= cell < @backs.size) { return false }
  next = @backs[cell] else return false
  size_of(@backs, cell) < size_of(@backs, next)
    and (next == leader or (@stops_at(next) is none and @counts(next, leader)))
}

pub spec fn Tally.part(self, cell: Int, leader: Int) -> Int {
  if @counts(cell, leader) { @weight(cell) } else { 0 }
}

// What the cells before `end` add to a leader's total.
pub spec fn Tally.subtotal(self, leader: Int, end: Int) -> Int {
  range_list(0, end).sum(cell => @part(cell, leader))
}

pub spec fn Tally.total(self, leader: Int) -> Int { @subtotal(leader, @backs.size) }

pub spec fn Tally.added_by(self, backer: Int, leader: Int) -> Int {
  if @is_backer(backer, leader) { 1 + (@stops_at(backer) else @total(backer)) } else { 0 }
}

pub spec fn Tally.is_backer(self, cell: Int, leader: Int) -> Bool {
  0 <= cell < @backs.size and @backs[cell] == some(leader)
}

// A total is the sum of the parties that the leader's own backers bring.
pub proof fn parties_add_up(tally: Tally, leader: Int) {
  require is_tree(tally.backs, leader)

  spec cells = range_list(0, tally.backs.size)
  claim tally.total(leader) == cells.sum(backer => tally.added_by(backer, leader))

  subtotals_add_up(tally, leader, tally.backs.size)
}

// What the cells before `end` add to the leader's total by way of this backer.
spec fn share(tally: Tally, backer: Int, leader: Int, end: Int) -> Int {
  if not tally.is_backer(backer, leader) { return 0 }
  own = if backer < end { tally.weight(backer) } else { 0 }
  if tally.stops_at(backer) is none { own + tally.subtotal(backer, end) } else { own }
}

spec fn comes_through(tally: Tally, cell: Int, backer: Int, leader: Int) -> Bool {
  tally.is_backer(backer, leader)
    and (backer == cell or (tally.stops_at(backer) is none and tally.counts(cell, backer)))
}

proof fn subtotals_add_up(tally: Tally, leader: Int, end: Int) {
  require is_tree(tally.backs, leader), 0 <= end <= tally.backs.size
  decreases end
  claim tally.subtotal(leader, end)
    == range_list(0, tally.backs.size).sum(backer => share(tally, backer, leader, end))

  if end > 0 {
    subtotals_add_up(tally, leader, end - 1)
    comes_through_one(tally, end - 1, leader)
    shares_grow(tally, leader, end - 1, tally.backs.size)
  }
}

proof fn shares_grow(tally: Tally, leader: Int, cell: Int, end: Int) {
  require 0 <= cell, 0 <= end
  decreases end

  spec backers = range_list(0, end)
  claim backers.sum(backer => share(tally, backer, leader, cell + 1))
    == backers.sum(backer => share(tally, backer, leader, cell))
      + tally.weight(cell) * backers.count(backer => comes_through(tally, cell, backer, leader))

  if end > 0 {
    shares_grow(tally, leader, cell, end - 1)
    prove share(tally, end - 1, leader, cell + 1)
      == share(tally, end - 1, leader, cell)
        + if comes_through(tally, cell, end - 1, leader) { tally.weight(cell) } else { 0 }
  }
}

// Whoever counts toward a leader gets there through just one of that leader's backers.
proof fn comes_through_one(tally: Tally, cell: Int, leader: Int) {
  require is_tree(tally.backs, leader), 0 <= cell < tally.backs.size
  decreases tally.backs.size - size_of(tally.backs, cell)

  spec cells = range_list(0, tally.backs.size)
  claim cells.count(backer => comes_through(tally, cell, backer, leader))
    == Int(tally.counts(cell, leader))

  if tally.backs[cell] is some(next)
      and 0 <= next < tally.backs.size
      and tally.stops_at(next) is none
      and size_of(tally.backs, cell) < size_of(tally.backs, next) {
    comes_through_one(tally, next, leader)
    count_differs_at(
      cells,
      cell,
      backer => comes_through(tally, cell, backer, leader),
      backer => comes_through(tally, next, backer, leader),
    )
  } else {
    count_differs_at(cells, cell, backer => comes_through(tally, cell, backer, leader), _ => false)
  }
}

pub proof fn heads_are_followers(tally: Tally, cell: Int, leader: Int) {
  require is_tree(tally.backs, leader), tally.measure == :heads
  decreases tally.backs.size - size_of(tally.backs, cell)
  claim tally.counts(cell, leader) == supports(tally.backs, cell, leader)

  first_step(tally.backs, cell, leader)
  if 0 <= cell < tally.backs.size
      and tally.backs[cell] is some(next)
      and size_of(tally.backs, cell) < size_of(tally.backs, next) {
    heads_are_followers(tally, next, leader)
  }
}

proof fn heads_add_up(tally: Tally, leader: Int, end: Int) {
  require is_tree(tally.backs, leader), tally.measure == :heads, 0 <= end
  decreases end
  claim tally.subtotal(leader, end)
    == range_list(0, end).count(cell => cell != leader and supports(tally.backs, cell, leader))

  if end > 0 {
    heads_add_up(tally, leader, end - 1)
    heads_are_followers(tally, end - 1, leader)
  }
}

// A direct backer and their followers, or 0 for anyone else.
pub spec fn party_of(backs: [Int?], cell: Int, leader: Int) -> Int {
  if 0 <= cell < backs.size and backs[cell] == some(leader) { 1 + size_of(backs, cell) } else { 0 }
}

pub proof fn backers_add_up(backs: [Int?], leader: Int) {
  require is_tree(backs, leader)

  spec cells = range_list(0, backs.size)
  claim size_of(backs, leader) == cells.sum(cell => party_of(backs, cell, leader))

  heads = Tally { backs, numbers: [], measure: :heads }
  prove every cell in 0..backs.size {
    heads.added_by(cell, leader) == party_of(backs, cell, leader)
  } by {
    if backs[cell] == some(leader) { backer_has_tree(backs, cell, leader) }
  }

  parties_add_up(heads, leader)
  heads_add_up(heads, leader, backs.size)
}

pub spec fn are_true(numbers: [Int?], backs: [Int?]) -> Bool {
  numbers.size == backs.size and every cell, worn in numbers {
    if worn is some(number) { number == size_of(backs, cell) }
  }
}

// If the numbers are true, both measures give a following's size.
pub proof fn total_is_size(tally: Tally, leader: Int) {
  require is_forest(tally.backs), are_true(tally.numbers, tally.backs)
  decreases size_of(tally.backs, leader)
  claim tally.total(leader) == size_of(tally.backs, leader)

  heads = Tally { ..tally, measure: :heads }
  cells = range_list(0, tally.backs.size)
  prove every backer in 0..tally.backs.size {
    tally.added_by(backer, leader) == heads.added_by(backer, leader)
  } by {
    if tally.is_backer(backer, leader) { total_is_size(tally, backer) }
  }

  sum_same(
    cells,
    backer => tally.added_by(backer, leader),
    backer => heads.added_by(backer, leader),
  )

  // Each backer brings the same by either measure, and each total is the sum of what they bring.
  parties_add_up(tally, leader)
  parties_add_up(heads, leader)
  heads_add_up(heads, leader, tally.backs.size)
}
