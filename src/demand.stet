// Grades, and what staff may demand of a picture's challenge.

pub table Grade | stars: Int | cards: Int {
  easy          | 1          | 2
  medium        | 2          | 3
  hard          | 3          | 4
  expert        | 4          | 5
}

// Grades an answer of this many cards. One that's off the table gets the nearest grade.
pub fn grade_for(cards: Size) -> Grade {
  Grade.all.first_where(grade => cards <= grade.cards) else :expert
}

// The default demands nothing.
pub data Demand { grade: Grade? = none, is_unique: Bool = false }

pub fn Demand.fits_on(self, cards: Int) -> Bool {
  if @grade is some(grade) { grade.cards <= cards } else { true }
}

// Returns what the two demand together, or none if they name different grades.
pub fn Demand.combined(self, other: Demand) -> Demand? {
  if @grade is some(ours) and other.grade is some(theirs) and ours != theirs { return none }
  Demand { grade: @grade else other.grade, is_unique: @is_unique or other.is_unique }
}

// Reads at most one grade and at most one `unique`, in either order.
pub fn parse(text: Str) -> Demand? {
  var wanted = Demand {}
  for word in text.words() {
    if word == "unique" and not wanted.is_unique {
      wanted.is_unique = true
    } else if wanted.grade is none {
      wanted.grade = try Grade.from_name(word)
    } else {
      return none
    }
  }

  wanted
}

// Says whether this was likely meant as a demand, even if `parse` wouldn't take it.
pub fn resembles_one(text: Str) -> Bool {
  not text.is_blank() and text.words().all(word => parse(word.lower_ascii()) is not none)
}
