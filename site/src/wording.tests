import ./attempt { Attempt }
import ./grid { Direction }
import ./hints { hint_for }
import ./objections { Inquiry }
import ./puzzles { Puzzle, Rank }
import ./sketches { sketch }

fn why_not(rows: [Str], cell: Int, way: Direction) -> Text? {
  position = sketch(rows)
  objections = Inquiry(position).objections(cell)
  explanation(position, cell, try objections.first_where(it => it.way == way))
}

test "every headline names the backer first, and then whom they would back" {
  court = sketch(["Q4 . .", ". . .", "D1 . B1"]).court
  about_giles = Hint { advice: :must_back, cell: 1, way: :left }
  objections: List<Objection> = [Objection { way: :down, target: 4, reason: :circle([4, 1]) }]
  expect headline(court, about_giles)
    == "Giles must back the Queen. Every other way is crossed out."
  expect headline(court, Hint { ..about_giles, objections }) == "Giles must back the Queen."
  expect headline(court, Hint { ..about_giles, advice: :cannot_back, way: :down, objections })
    == "Giles can't back Cecily."
  expect headline(court, Hint { ..about_giles, advice: :wrong_arrow })
    == "Giles doesn't back the Queen. That arrow is a mistake."
  expect headline(court, Hint { ..about_giles, advice: :wrong_cross })
    == "Don't rule out Giles backing the Queen. That cross is a mistake."
}

test "in a supposition, a headline says which kind of mark a wrong cross is" {
  court = sketch(["Q4 . .", ". . .", "D1 . B1"]).court
  wrong = Hint { advice: :wrong_cross, cell: 1, way: :left }
  expect headline(court, Hint { ..wrong, blames: :firm })
    == "Don't rule out Giles backing the Queen. That firm cross is a mistake from before the supposition."
  expect headline(court, Hint { ..wrong, blames: :supposed })
    == "Don't rule out Giles backing the Queen. That supposed cross is a mistake."
}

test "plain reasons name the people and the numbers" {
  expect why_not(["Q4 . <", ". > ^", "D1 . B1"], 1, :down)
    == "Cecily already follows Giles, so it would close a circle."
  expect why_not(["Q3 < 2", ". . .", "D0 . B3"], 2, :left)
    == "The Queen wears 3, but would end up with at least 4 followers, once their own numbers were met."
  expect why_not(["Q1 < .", ". . .", "D2 . B3"], 2, :left)
    == "The Queen wears 1, but would end up with at least 2 followers."
  expect why_not(["Q3 < 2", ". . .", "D0 . B3"], 7, :left) == "Nobody backs someone who wears a 0."
  expect why_not([". 3 . Q6", "1 . . .", ". . . .", "D4 . . B3"], 1, :left)
    == "Counting followers promised by numbers but not yet drawn, Rollo has space for 1, but at least 5 would arrive. That's Winifred's party of 4, plus 1 picked up on the way (starred)."
}

test "a lack of room says how large the following could get" {
  expect why_not(["Q2 . . .", "v . . .", ". . . .", "D5 . . B6"], 1, :right)
    == "The Queen needs 2 followers and has no room to grow elsewhere. Nobody else could get in."
  expect why_not(["Q2 . . .", "0 . . .", ". . . .", "D5 . . B6"], 1, :right)
    == "The Queen needs 2 followers and has no room to grow elsewhere. That would leave only the starred courtier."
  expect why_not(["Q4 . . .", "2 . . .", ". . . .", "D4 . . B5"], 1, :right)
    == "The Queen needs 4 followers and has no room to grow elsewhere. That would leave only 3: whoever is starred, plus the numbers they wear."
  expect why_not(["Q3 . . .", ". > . .", ". > . .", "D4 . . B6"], 1, :right)
    == "The Queen needs 3 followers and has no room to grow elsewhere. That would leave only the 2 starred courtiers."
}

// The headline and the reasons of a court's nth hint, after every earlier one has been followed.
fn nth_hint(rank: Rank, number: Int, nth: Int) -> List<Text> {
  answer = Puzzle(rank, number).answer
  var position = Position(answer.court)
  for _ in 1..nth {
    earlier = hint_for(Attempt(position), answer) else panic("too few hints")
    position.apply(earlier.cell, earlier.change())
  }

  hint = hint_for(Attempt(position), answer) else panic("too few hints")
  [headline(answer.court, hint)] + hint.objections.map(it => explanation(position, hint.cell, it))
}

test "a number with space for the party is too small for those picked up on the way" {
  words = nth_hint(:castle, 1, 6)
  expect words[0] == "Lambert must back Ursula."
  expect words[1].contains("Drogo has space for 2, but at least 3 would arrive")
}

test "a dead end owns up to promised followers in either figure, and only then" {
  expect why_not([". . Q2 .", "^ 0 . .", ". . . .", "D5 . . B6"], 0, :right)
    == "The Queen has space for 2, but at least 3 would arrive. That's Lettice's party of 2, plus 1 picked up on the way (starred). No other number that way can take them either."
  expect why_not([". . Q4 1<", "^ 0 . .", ". . . .", "D4 . . B5"], 0, :right)
    == "Counting followers promised by numbers but not yet drawn, the Queen has space for 2, but at least 3 would arrive. That's Lettice's party of 2, plus 1 picked up on the way (starred). No other number that way can take them either."
  expect why_not([". . Q4 .", ". 2^ . .", ". . . .", "D4 . . B5"], 0, :right)
    == "Counting followers promised by numbers but not yet drawn, the Queen has space for 4, but at least 5 would arrive. That's Lettice, plus 4 picked up on the way (2 starred, 2 promised)."
}

test "a dead end may lead only to full numbers, or to none" {
  expect why_not([". . Q1 <", ". 0 . .", ". . . .", "D6 . . B6"], 0, :right)
    == "The Queen has no space left, but at least 2 would arrive. That's Lettice, plus 1 picked up on the way (starred). No other number that way can take them either."
  expect why_not([". . Q4 .", "> 2^ . .", ". . . .", "D4 . . B5"], 1, :left)
    == "That way, Miles's support could never reach a throne."
}
