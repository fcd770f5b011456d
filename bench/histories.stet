// One supplier of fasteners, who adds and withdraws lines every day.
import partmask { Range }
import ./draws { Draws }
import ./fasteners

const first_lines = 200

// What it sells at first, and a range of added lines and one of withdrawn lines for each day. Each
// line has one option of the first attribute.
pub data History { first: Range, added: List<Range>, withdrawn: List<Range> }

// One line is withdrawn on each day.
pub fn History.new(days: Size, added_daily: Size = 1) -> History {
  catalog = fasteners.catalog()
  var drawn = Draws {}
  History {
    first: drawn.lines(catalog, first_lines, fixed: 1),
    added: List.filled_by(days, _ => drawn.lines(catalog, added_daily, fixed: 1)),
    withdrawn: List.filled_by(days, _ => drawn.lines(catalog, 1, fixed: 1)),
  }
}

// What it sells after the last day. A day's lines are added before its withdrawn ones are taken
// away.
pub fn History.kept_up_to_date(self) -> Range {
  var sold = copy @first
  for day, lines in @added {
    sold = @first.catalog.union([sold, lines]).subtract(@withdrawn[day])
  }

  sold
}
