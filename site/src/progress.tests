import ./puzzles { Puzzle }
import ./sketches { scribbled }

// Two of these share a size, and two a number.
table Choice | rank: Rank | number: CourtNumber {
  first      | :manor     | 1
  second     | :manor     | 2
  larger     | :castle    | 1
}

const answers = Choice.all.map(choice => Puzzle(choice.rank, choice.number).answer)

fn Choice.id(self) -> CourtId { CourtId { rank: @rank, number: @number } }

type Play = scribble(seed: u32) | solve | start_over

test "every court comes back as it was left, through JSON" (visits: List<(Choice, Play)>) {
  var progress = Progress {}, left = answers.map(answer => Position(answer.court))
  var crowned = List<Choice>()
  for (choice, play) in visits {
    answer = answers[Int(choice)]
    left[Int(choice)] = match play {
      :scribble(seed) => scribbled(answer.court, seed)
      :solve => answer
      :start_over => Position(answer.court)
    }

    if is_solved(left[Int(choice)]) { crowned.push(choice) }
    progress.note_opened(choice.id())
    progress.store(choice.id(), left[Int(choice)])
  }

  saved = json.decode<Progress>(json.encode(progress))
  for index, choice in Choice.all {
    restored = saved.restore(choice.id(), answers[index])
    expect restored.backs() == left[index].backs()
    expect saved.solved.count(id => id == choice.id()) == Int(crowned.has(choice))

    // A solved court sheds its crosses.
    if is_solved(left[index]) {
      expect restored.marks.all(mark => mark.crossed.is_empty())
    } else {
      expect restored == left[index]
    }
  }

  opened = visits.map(visit => visit.0.id())
  expect saved.latest() == (opened.last() else Choice.first.id())
  expect saved.latest_in(:manor)
    == (opened.last_where(id => id.rank == :manor) else Choice.first.id())
}

test "a link names its court" (id: CourtId) { expect CourtId.parse(id.slug()) == id }

test "the courts have a first and a last" {
  expect CourtId { rank: :manor }.plus(-1) is none
  expect CourtId { rank: :manor, number: Int.max_value() }.plus(1) is none
}
