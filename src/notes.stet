// What the ranger has to say about some years.
import ./valley { Year }

// Both years are included.
pub data Note { first_year: Year, last_year: Year, words: Text } where first_year <= last_year

pub fn Note.has_year(self, year: Int) -> Bool { @first_year <= year <= @last_year }

pub fn Note.shares_a_year(self, other: Note) -> Bool {
  @first_year <= other.last_year and other.first_year <= @last_year
}

// Whether it goes up or comes down as this year begins.
pub fn Note.turns_in(self, year: Int) -> Bool { year == @first_year or year == @last_year + 1 }
