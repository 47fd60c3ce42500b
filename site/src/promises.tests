import ./grid { Direction }
import ./puzzles { Puzzle, Rank }
import ./sketches { funneled, scribbled, sketch }

fn promises_in(position: Position) -> List<Int> { Rival.all.map(rival => promise(position, rival)) }

test "a number promises the followers that it still lacks, and they're counted only once" {
  expect promises_in(sketch(["Q6 4< .", ". . .", "D0 . B0"])) == [4, 0, 0]
  expect promises_in(sketch(["Q6 4< 2<", ". ^ .", "D0 . B0"])) == [2, 0, 0]
  expect promises_in(sketch(["Q3 < 1<", ". . .", "D3 2< B0"])) == [1, 2, 0]
}

test "backers who bring more than a number count in full" {
  expect promises_in(sketch(["Q6 1< 3<", ". . .", "D0 . B0"])) == [3, 0, 0]
  expect promises_in(sketch(["Q6 0< <", "2^ . .", "D0 . B0"])) == [2, 0, 0]
}

test "a circle, a chain that reaches no throne and a throne's own number promise nothing" {
  expect promises_in(sketch(["Q4 2> 3<", "1> . 1^", "D1 . B1"])) == [0, 0, 0]
  expect promises_in(sketch(["Q4 2> 3<", "1v . 1^", "D1 . B1"])) == [0, 1, 0]
}

// Works out what everyone brings, round by round, until it has had time to cross the whole floor.
fn modeled_promises(position: Position) -> List<Int> {
  cells = position.court.grid.cells()
  backers = cells.map(leader => cells.filter(cell => position.backed_by(cell) == leader))
  var brought = cells.map(_ => 0), heads = cells.map(_ => 0)
  for _ in cells {
    brought = cells.map(cell => {
      1 + max(position.court.numbers[cell] else 0, backers[cell].sum(it => brought[it]))
    })

    heads = cells.map(cell => 1 + backers[cell].sum(it => heads[it]))
  }

  position.court.thrones.map(throne => backers[throne].sum(it => brought[it] - heads[it]))
}

test "promises match a plain model, on scribbles and on the longest chains" {
  set_time_limit(120s)
  court = Puzzle(Rank.all[each(0..4)], 3).answer.court
  var positions = List.filled_by(60, seed => scribbled(court, u32(seed)))
  for cell in court.grid.cells() {
    positions.push(funneled(court, cell, Direction.all[cell % 4]))
  }

  for position in positions { expect promises_in(position) == modeled_promises(position) }
  expect positions.count(position => promises_in(position).sum() > 0) > 30
}
