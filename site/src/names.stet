// Gives everyone a name, so that hints can talk about people and not about squares.
import ./court { Court }

const names: List<Text> = [
  "Agnes", "Odo", "Maud", "Piers", "Edith", "Hugh", "Sybil",
  "Giles", "Isolde", "Ralph", "Cecily", "Baldwin", "Joan", "Wat",
  "Avice", "Drogo", "Hilda", "Lambert", "Rohese", "Fulk", "Mabel",
  "Anselm", "Ursula", "Crispin", "Emma", "Godfrey", "Lettice", "Miles",
  "Beatrix", "Osric", "Nell", "Tancred", "Ida", "Jasper", "Winifred",
  "Eustace", "Clarice", "Rollo", "Petra", "Ivo", "Tilda", "Quentin",
  "Freda", "Kenelm", "Yolande", "Simeon", "Verity", "Noll", "Dulcie",
]

// Which of the cast stands in this cell. It differs from one court to the next.
pub fn role(court: Court, cell: Int) -> Int {
  (cell + court.thrones[0] * 7 + court.thrones[1]) % names.size
}

pub fn name(court: Court, cell: Int) -> Text {
  if court.rival_at(cell) is some(rival) { rival.title } else { names[role(court, cell)] }
}

pub fn capitalized(words: Str) -> Text { words[..1].upper_ascii() + words[1..] }

pub fn listed(people: [Text], conjunction: Str) -> Text {
  last = people.size - 1
  if last == 0 { people[0] } else { "{people[..last].join(", ")} {conjunction} {people[last]}" }
}
