import ./puzzles { Puzzle }
import ./sketches { scribbled, supposed }

// Two of these share a size, and two a number.
table Choice | rank: Rank | number: CourtNumber {
  first      | :manor     | 1
  second     | :manor     | 2
  larger     | :castle    | 1
}

const answers = Choice.all.map(choice => Puzzle(choice.rank, choice.number).answer)

fn Choice.id(self) -> CourtId { CourtId { rank: @rank, number: @number } }

type Play = scribble(seed: u32) | suppose(seed: u32) | suppose_and_solve | solve | start_over

test "every court comes back as it was left, through JSON" (visits: List<(Choice, Play)>) {
  var progress = Progress {}, left = answers.map(answer => Attempt(Position(answer.court)))
  var crowned = List<Choice>()
  for (choice, play) in visits {
    answer = answers[Int(choice)]
    left[Int(choice)] = match play {
      :scribble(seed) => Attempt(scribbled(answer.court, seed))
      :suppose(seed) => supposed(answer.court, seed)
      :suppose_and_solve => Attempt.resumed(Position(answer.court), answer, none)
      :solve => Attempt(answer)
      :start_over => Attempt(Position(answer.court))
    }

    if is_solved(left[Int(choice)].position) { crowned.push(choice) }
    progress.note_opened(choice.id())
    progress.store(choice.id(), left[Int(choice)])
  }

  saved = json.decode<Progress>(json.encode(progress))
  for index, choice in Choice.all {
    restored = saved.restore(choice.id(), answers[index])
    expect restored.position.backs() == left[index].position.backs()
    expect saved.solved.count(id => id == choice.id()) == Int(crowned.has(choice))

    // A solved court sheds its crosses and its supposition.
    if is_solved(left[index].position) {
      expect restored.position.marks.all(mark => mark.crossed.is_empty())
      expect not restored.is_supposing()
    } else {
      expect restored == left[index]
    }
  }

  opened = visits.map(visit => visit.0.id())
  expect saved.latest() == (opened.last() else Choice.first.id())
  expect saved.latest_in(:manor)
    == (opened.last_where(id => id.rank == :manor) else Choice.first.id())
}

test "an empty supposition comes back, on a court with a crown or without" {
  var progress = Progress(), attempt = Attempt(Position(answers[0].court))
  if each(false, true) { progress.store(Choice.first.id(), Attempt(answers[0])) }
  attempt.suppose()
  progress.store(Choice.first.id(), attempt)
  expect progress.restore(Choice.first.id(), answers[0]) == attempt
}

test "a saved premise counts only if it's a supposed arrow" {
  (cell, way) = each((0, "down"), (1, "left"), (1, "down"), (8, "up"), (-1, "up"), (99, "up"))
  saved = json.decode<Progress>(
    `{"begun":{"manor-1":[{"arrow":"down"}]},"suppositions":{"manor-1":{`
      + `"marks":[{"arrow":"down"},{"arrow":"left"}],`
      + "\"premise\":\{\"cell\":{cell},\"way\":\"{way}\"}}}}"
  )
  restored = saved.restore(Choice.first.id(), answers[0])
  expect restored.is_supposing() and (restored.premise is not none) == (way == "left")
}

test "a link names its court" (id: CourtId) { expect CourtId.parse(id.slug()) == id }

test "the courts have a first and a last" {
  expect CourtId { rank: :manor }.plus(-1) is none
  expect CourtId { rank: :manor, number: Int.max_value() }.plus(1) is none
}
