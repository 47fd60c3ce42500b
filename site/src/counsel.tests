import test_tabs { BrowserTab, css, open_tab }
import ./playing {
  arrows, ask_for_hint, cells_with, cross_out, crosses, drag, open_at_hint, open_with_marks,
  premise,
}
import ./progress { CourtId }
import ./sketches { sketch }

with test_tabs

test "a hint gives a reason for each other way, and shows the chosen one on the floor" {
  tab = open_tab("/")
  drag(tab, [1, 0, 8])
  drag(tab, [12, 8])
  drag(tab, [5, 9])
  tab.click("Hint")
  expect tab.is_visible("Piers must back Maud.")
  expect tab.texts(css(".objection")) == [
    "Why not Edith? Odo needs 2 followers and has no room to grow elsewhere. That would leave only the starred courtier.",
    "Why not Giles? Nobody backs someone who wears a 0.",
  ]
  expect cells_with(tab, ".star@") == [1]
  expect cells_with(tab, ".veil@") == [4, 5, 6, 7, 8, 9, 10, 11, 12, 13, 14, 15]
  expect tab.texts(css(".name-tag")) == ["Odo", "Maud", "Piers", "Edith"]
  expect tab.count(css(".proposal .cross[transform^='rotate(90)']")) == 1
  expect tab.count(css(".proposal .arrow[transform^='rotate(270)']")) == 1

  tab.click(css(".objection[aria-pressed=false]"))
  expect tab.texts(css(".name-tag")) == ["Maud", "Piers", "Giles"]
  tab.click("Draw the arrow")
  expect arrows(tab) == "0v 1< 2< 4v 5v 12^" and tab.count(css(".veil")) == 0
}

fn starred_names(tab: BrowserTab) -> List<Text> {
  var found = List<Text>()
  for cell in 0..tab.count(css(".seat")) {
    if tab.count(css(".star[data-cell='{cell}']")) == 0 { continue }
    label = tab.attribute(css("#seat-{cell}"), "aria-label") else panic("a seat has a label")
    found.push(label.cut(' ').0)
  }

  found.sorted()
}

test "a dead end names the number that comes closest, and stars whoever is picked up" {
  tab = open_at_hint("castle-1", 6)
  expect tab.is_visible("Lambert must back Ursula.")
  expect tab.texts(css(".objection")) == [
    "Why not Hilda? Counting followers promised by numbers but not yet drawn, Drogo has space for 2, but at least 3 would arrive. That's Lambert's party of 2, plus 1 picked up on the way (starred). No other number that way can take them either.",
  ]
  expect starred_names(tab) == ["Hilda"]
  expect tab.texts(css(".name-tag")) == ["Drogo", "Hilda", "Lambert", "Ursula"]
}

test "a courtier with no party is counted with whoever they pick up" {
  tab = open_at_hint("manor-33", 5)
  expect tab.is_visible("Simeon must back Agnes.")
  expect tab.texts(css(".objection")) == [
    "Why not Verity? Noll has space for 1, but at least 2 would arrive. That's Simeon, plus 1 picked up on the way (starred). No other number that way can take them either.",
  ]
  expect starred_names(tab) == ["Verity"]
  expect tab.texts(css(".name-tag")) == ["Simeon", "Verity", "Noll", "Agnes"]
}

test "the whole way to a distant throne is starred" {
  tab = open_at_hint("castle-2", 7)
  expect tab.is_visible("Drogo must back Avice.")
  expect tab.texts(css(".objection"))[0]
    == "Why not Mabel? Counting followers promised by numbers but not yet drawn, the Duke has space for 11, but at least 13 would arrive. That's Drogo's party of 10, plus 3 picked up on the way (starred). No other number that way can take them either."
  expect starred_names(tab) == ["Avice", "Fulk", "Mabel"]
  expect tab.texts(css(".name-tag")).sorted() == ["Avice", "Drogo", "Duke", "Mabel"]
}

test "the number that's named is the least overfilled, and not the nearest" {
  tab = open_at_hint("castle-2", 13)
  expect tab.is_visible("Rohese must back Fulk.")
  expect tab.texts(css(".objection")) == [
    "Why not Crispin? The Queen has space for 5, but at least 6 would arrive. That's Rohese's party of 3, plus 3 picked up on the way (starred). No other number that way can take them either.",
    "Why not Wat? Wat already follows Rohese, so it would close a circle.",
  ]
  expect starred_names(tab) == ["Crispin", "Emma", "Godfrey"]
  expect tab.texts(css(".name-tag")).sorted() == ["Crispin", "Fulk", "Queen", "Rohese"]

  tab.click(css(".objection[aria-pressed=false]"))
  expect starred_names(tab) == [] and tab.texts(css(".name-tag")) == ["Wat", "Rohese", "Fulk"]
}

test "ways with the same reason share it, and choosing it shows them all" {
  set_time_limit(120s)
  tab = open_at_hint("empire-3", 23)
  expect tab.is_visible("Simeon must back the Duke.")
  expect tab.texts(css(".objection")) == [
    "Why not Petra or Yolande? The Duke needs 20 followers and has no room to grow elsewhere. That would leave only 12: whoever is starred, plus the numbers they wear.",
    "Why not Verity? Rohese wears 4, but would end up with at least 5 followers.",
  ]
  expect tab.texts(css(".name-tag")) == ["Petra", "Yolande", "Simeon", "Duke"]
  expect lit_cells(tab) == [12, 18, 19, 25, 26] and proposed_crosses(tab) == [0, 270]

  tab.click(css(".objection[aria-pressed=false]"))
  expect tab.texts(css(".name-tag")) == ["Simeon", "Verity", "Duke", "Rohese"]
  expect proposed_crosses(tab) == [90]
}

// How far each of a hint's crosses is turned.
fn proposed_crosses(tab: BrowserTab) -> List<Int> {
  [0, 90, 180, 270].filter(it => tab.count(css(".proposal .cross[transform^='rotate({it})']")) > 0)
}

test "a shared reason says when its ways have different stars" {
  tab = open_at_hint("palace-10", 10)
  words = tab.texts(css(".objection[aria-pressed=true]"))[0]
  expect words.contains("plus 2 picked up on the way (starred)")
  expect words.ends_with(" These ways' stars are shown together.") and starred_names(tab).size == 3
}

test "a long name doesn't hide a hint's cross" {
  tab = open_at_hint("castle-2", 13)
  tag = tab.bounding_box(css(".name-tag", text: "Rohese"))
  expect not tag.overlaps(tab.bounding_box(css(".proposal .cross")))
}

// The Duke wears 4. Two of his followers are next to Ida, but the one in cell 13 isn't.
test "the named number's followers stay lit, so that its space can be checked" {
  tab = open_at_hint("manor-35", 11)
  expect tab.texts(css(".objection"))[0].starts_with("Why not Ida? The Duke has space for 1,")
  expect cells_with(tab, ".veil@") == [0, 1, 2, 3, 6, 7, 11, 14, 15]
}

fn lit_cells(tab: BrowserTab) -> List<Int> {
  veiled = cells_with(tab, ".veil@")
  cells_with(tab, ".seat@").filter(cell => not veiled.has(cell))
}

// Maud is in cell 1, and Avice in cell 13.
test "whoever would have too many followers is tagged, and all who are counted are lit" {
  var position = sketch(["> . 3> .", ". v 0 B6", "0 v 0 .", "Q4 3 0 D3"])
  position.apply(1, :cross(:left))
  tab = open_with_marks(CourtId { rank: :manor, number: 5 }, position)
  tab.click("Hint")
  expect tab.texts(css(".objection[aria-pressed=true]"))
    == ["Why not Sybil? Avice wears 3, but would end up with at least 4 followers."]
  expect tab.texts(css(".name-tag")) == ["Maud", "Piers", "Sybil", "Avice"]
  expect lit_cells(tab) == [0, 1, 2, 5, 9, 13] and starred_names(tab) == []
}

// Giles is in cell 4. The courtier in cell 12 follows him too, but wouldn't be in the circle.
test "all of a circle that would be closed is lit" {
  position = sketch([". B6 . v", ". v 1v 1", "3^ 1< D5 .", "0^ Q2 . 0<"])
  tab = open_with_marks(CourtId { rank: :manor, number: 8 }, position)
  tab.click("Hint")
  expect tab.texts(css(".objection[aria-pressed=true]"))
    == ["Why not Isolde? Isolde already follows Giles, so it would close a circle."]
  expect tab.texts(css(".name-tag")) == ["Piers", "Giles", "Isolde"]
  expect lit_cells(tab) == [0, 4, 5, 8, 9] and starred_names(tab) == []
}

// Emma is in cell 23. Godfrey, in the corner, could only back her or one of her followers.
test "a way that leads only back to the courtier could never reach a throne" {
  var position = sketch(["0v > B6 > 1v", "3 . 2> D8 <", ". . . 0 0", "v 0 . 2v <", "Q8 5< < . ."])
  position.apply(13, :cross(:down))
  tab = open_with_marks(CourtId { rank: :castle, number: 22 }, position)
  tab.click("Hint")
  expect tab.is_visible("Emma must back Crispin.")
  expect tab.texts(css(".objection")) == [
    "Why not Godfrey? That way, Emma's support could never reach a throne.",
    "Why not Fulk? Fulk already follows Emma, so it would close a circle.",
  ]
  expect tab.texts(css(".name-tag")) == ["Crispin", "Emma", "Godfrey"]
  expect lit_cells(tab) == [18, 19, 22, 23, 24] and starred_names(tab) == []
}

test "a hint that rules a loyalty out names the backer first, and draws the cross on them" {
  tab = open_at_hint("castle-29", 5)
  expect tab.texts(css("#counsel h2")) == ["Tancred can't back Nell."]
  expect tab.name_of(css("#seat-11")).starts_with("Tancred ")
  expect tab.name_of(css("#seat-10")).starts_with("Nell ")
  expect tab.texts(css(".objection")) == [
    "Godfrey has space for 1, but at least 2 would arrive. That's Tancred, plus 1 picked up on the way (starred). No other number that way can take them either.",
  ]

  on_tancred = "[transform='translate(150 250)']"
  expect tab.count(css("{on_tancred} .subject")) == 1
  expect tab.count(css("{on_tancred} .proposal .cross[transform^='rotate(270)']")) == 1
  expect tab.count(css(".proposal .arrow")) == 0
  tab.click("Draw the cross")
  expect crosses(tab) == "11<" and arrows(tab) == "0v 7< 20> 21^"
}

test "the very first hint rests on plain reasons" {
  tab = open_at_hint("manor-1", 1)
  expect tab.is_visible("Hugh must back the Duke.")
  expect tab.texts(css(".objection")) == [
    "Why not Odo? Odo wears 2, but would end up with at least 4 followers, once their own numbers were met.",
    "Why not Sybil? Nobody backs someone who wears a 0.",
  ]
}

test "a hint gives no reasons when every other way is crossed out" {
  tab = open_tab("/")
  cross_out(tab, [0, 1])
  expect ask_for_hint(tab) == "Odo must back Hugh. Every other way is crossed out."
  expect tab.is_visible("Draw the arrow") and tab.count(css(".objection")) == 0
  expect tab.texts(css(".name-tag")) == ["Odo", "Hugh"]
}

test "a hint rubs out a wrong cross, and goes away when the player moves" {
  tab = open_tab("/")
  tab.click("Cross out")
  drag(tab, [4, 8])
  tab.click("Hint")
  expect tab.is_visible("Don't rule out Hugh backing the Duke. That cross is a mistake.")
  drag(tab, [4, 5])
  expect tab.is_visible("Who backs whom?")
  tab.click("Hint")
  tab.click("Rub it out")
  expect crosses(tab) == "4>"
}

test "a hint points out a wrong arrow, and rubs out only that one" {
  tab = open_tab("/")
  drag(tab, [0, 4, 8])
  drag(tab, [12, 13])
  tab.click("Hint")
  expect tab.texts(css("#counsel h2")) == ["Wat doesn't back the Queen. That arrow is a mistake."]
  expect tab.texts(css(".name-tag")) == ["Wat", "Queen"] and lit_cells(tab) == [12, 13]
  expect tab.count(css(".proposal.wrong_arrow .arrow[transform^='rotate(90)']")) == 1
  tab.click("Rub it out")
  expect arrows(tab) == "0v 4v" and crosses(tab) == ""
}

test "mistakes are named in reading order, even if a supposition is opened over them" {
  tab = open_tab("/")
  drag(tab, [12, 13])
  cross_out(tab, [1, 0])
  drag(tab, [1, 2])
  supposes = each(false, true)
  if supposes { tab.click("Suppose") }
  headlines: List<Text> = [
    if supposes {
      "Maud doesn't back Piers. That firm arrow is a mistake from before the supposition."
    } else {
      "Maud doesn't back Piers. That arrow is a mistake."
    },
    "Don't rule out Maud backing Odo. That cross is a mistake.",
    "Wat doesn't back the Queen. That arrow is a mistake.",
  ]

  for headline in headlines {
    expect ask_for_hint(tab) == headline
    tab.click(css("#counsel .primary"))
    expect premise(tab) is none
  }

  expect arrows(tab) == "" and crosses(tab) == ""
}

test "a hint can be dismissed, and the next one starts at its first reason" {
  tab = open_at_hint("manor-1", 1)
  tab.click(css(".objection[aria-pressed=false]"))
  expect tab.has_text(css(".objection[aria-pressed=true]"), "Why not Sybil?")
  tab.click("Dismiss")
  expect tab.count(css(".objection, .veil")) == 0 and arrows(tab) == ""
  tab.click("Hint")
  expect tab.has_text(css(".objection[aria-pressed=true]"), "Why not Odo?")
}

test "troubles are named, and go when they're mended" {
  tab = open_tab("/")
  drag(tab, [2, 3, 7])
  drag(tab, [7, 3])
  expect tab.texts(css(".troubles li"))
    == ["Edith and Isolde are going round in circles, and hold up no throne."]
  drag(tab, [7, 11])
  expect tab.count(css(".troubles")) == 0
}

test "a circle is listed before the other troubles, and only those who are named are tagged" {
  tab = open_tab("/")
  for cells in [[12, 8], [12, 13]] { cross_out(tab, cells) }
  for cells in [[1, 5], [3, 7], [7, 3]] { drag(tab, cells) }
  tab.hover(css("h1"))
  expect tab.texts(css("#counsel h2")) == ["Trouble at court"]
  expect tab.texts(css(".troubles li")) == [
    "Edith and Isolde are going round in circles, and hold up no throne.",
    "Sybil has too many followers: 1, not 0.",
    "Wat has nobody left to back.",
  ]
  expect tab.texts(css(".name-tag")) == ["Edith", "Sybil", "Isolde", "Wat"]
}
