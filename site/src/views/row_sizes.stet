// How tall each row is. The columns are separate lists, so the browser can't line their marks up,
// and each row is given its height instead.
import ../rules/alignment { row_heights }
import ../sheet

// These are in quarters of a rem, since rows are lined up in whole numbers. They have to match what
// rows.css draws.
const operation_height = 16  // This holds the two lines of fields in `.operation`.
const axis_line_height = 7   // This is a row of the grid in `.uses`.
const mark_height = 8        // This is the height of `.wait .line`.

// A row has its axes side by side, as far as their names leave room.
pub live axes_a_line: Int = match sheet.job.axes.map(axis => axis.name.char_count()).max() else 0 {
  0..=2 => 3
  3..=9 => 2
  else => 1
}

live axis_lines = sheet.job.axes.size.ceil_div(@axes_a_line)

live quarters =
  row_heights(sheet.plan, operation_height + @axis_lines * axis_line_height, mark_height)

pub fn height_in_rems(id: Int) -> F64 { F64(@quarters.get(id) else mark_height) / 4.0 }
