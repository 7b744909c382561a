// A line that begins with a keyword is misplaced in a drawing or in the stacking list. It's refused
// before anything is called missing, since it may be the very thing that would seem to be.
import ./lines { Line }

pub fn refuse_in_drawing(rows: [Line]) {
  if rows.first_where(row => row.keyword() is not none) is some(row) {
    fail row.error("a drawing ends at a blank line, so put one before this line")
  }
}

// A layer can have a keyword as its name, and then a line of the list can begin with it.
pub fn refuse_in_list(list: [Line], is_drawn: fn(Str) -> Bool) {
  for line in list {
    if line.keyword() is some(keyword) and not is_drawn(keyword.name) {
      fail line.error("declarations and drawings come before `stack`")
    }
  }
}
