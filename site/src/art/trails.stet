// Draws the trail from each pond to the next. It's a golden ribbon if the two are linked.
import browser
import ../rules/place { Place }
import ../rules/ring { Link }
import ./layout { along_trail }
import ./shapes { Pen, line }

pub fn draw(pen: Pen, pond: Place, link: Link) {
  trail = List.filled_by(41, step => along_trail(pond, F64(step) / 40.0))
  pen.save()
  match link {
    :linked(_) => {
      line(pen, trail, "#fff8dc", 19.0)
      line(pen, trail, "#f5bd2e", 12.0)
    }
    :parted(_) => {
      pen.set_line_dash([6, 13])
      line(pen, trail, "#bb2f2a", 4.0)
    }
    :unsettled => {
      pen.set_line_dash([1, 12])
      line(pen, trail, "rgb(95 115 65 / 0.5)", 4.0)
    }
  }

  pen.restore()
}
