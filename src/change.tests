pub fn row_text(row: [Bell]) -> Text { row.map(bell => symbol(bell)).join("") }

fn from_rounds(stage: Stage, made: [Place]) -> Text {
  row_text(Change.new(stage, made).apply(rounds(stage)))
}

test "named places stay put while the other pairs swap" {
  expect from_rounds(6, []) == "214365"
  expect from_rounds(6, [0, 5]) == "132546"
  expect from_rounds(5, [2]) == "21354"
  expect from_rounds(16, [0, 15]) == "132547698E0ATCBD"
}

test "a bell with nobody to swap with is named" {
  expect Change.new(5, []) fails Unpaired { place: 4 }
  expect Change.new(6, [0, 2]) fails Unpaired { place: 1 }
}

test "a change is accepted just when each gap between named places is even" {
  for stage in 2..=10 {
    for bits in 0..(1 << stage) {
      picture =
        List.filled_by(stage, at => if ((bits >> at) & 1) == 1 { "|" } else { "." }).join("")
      made = List.filled_by(stage, at => Place(at)).filter(place => picture[place] == '|')
      is_accepted = {
        _ = Change.new(stage, made)
        true
      } catch _ {
        false
      }

      expect is_accepted == picture.split('|').all(gap => gap.size % 2 == 0)
    }
  }
}
