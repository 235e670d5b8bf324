// What a round is about: a term, and the instruments to choose from.
import ./terms { Term }

pub const min_candidates = 2
pub const max_candidates = 8

pub type InstrumentName = Text
  where not it.is_blank() and it.char_count() <= 80, "Name the instrument, in up to 80 characters."

pub type Description = Text where it.char_count() <= 500, "Keep this to 500 characters."
pub type Won = Int where 0 <= it <= 10_000_000_000_000, "Enter a price in whole won."

pub fn price_text(price: Won) -> Text { "₩{price.with_commas()}" }

// `id` only tells the rows of a draft apart. A bid goes by a candidate's position.
pub data Candidate {
  key id: Int,
  name: InstrumentName,
  description: Description = "",
  price: Won? = none,
}

pub type Candidates = List<Candidate>
  where min_candidates <= it.size <= max_candidates, "List from 2 to 8 candidates."

pub data Plan { term: Term, candidates: Candidates }

// Candidates are lettered, so that a narrow column or a chart can name one. A form may have more
// than `max_candidates` rows for a while, if two directors have each added some.
pub fn letter(position: Int) -> Text { "{Char(u8(Int(u8('A')) + position))}" }

pub fn letters(positions: [Size]) -> List<Text> { positions.map(i => letter(i)) }

expect letters([0, 1, 2, 3, 4, 5, 6, 7, 8]).join("") == "ABCDEFGHI"
