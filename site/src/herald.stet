// Announces what's wrong with a position, and who has won a solved one.
import ./names { capitalized, listed }
import ./seats { Seat }

pub fn troubles(seats: [Seat]) -> List<Text> {
  var found = List<Text>()
  circle = seats.filter(seat => seat.is_circling).map(seat => seat.name)
  if not circle.is_empty() {
    found.push("{listed(circle, "and")} are going round in circles, and hold up no throne.")
  }

  for seat in seats {
    if seat.has_wrong_count() { found.push(seat.summary()) }
    if seat.is_stranded { found.push("{seat.name} has nobody left to back.") }
  }

  found
}

pub fn proclamation(seats: [Seat]) -> Text {
  thrones = seats.filter(seat => seat.rival is not none)
  most = thrones.map(seat => seat.followers).max() else panic("there are three thrones")
  highest =
    thrones.filter(seat => seat.followers == most).map(seat => seat.name.replace("The", "the"))
  who = capitalized(listed(highest, "and"))
  if highest.size == 1 {
    "{who} sits highest, held up by {most} courtiers."
  } else {
    "{who} sit level, held up by {most} courtiers each."
  }
}
