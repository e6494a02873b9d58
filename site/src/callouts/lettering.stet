// Measuring and painting a callout's words.
import browser
import ../paint/colors
import ../paint/pen { Pen }
import ../rules/area { Area, Span }
import ../rules/news { News }
import ./callout { Callout, callout_seconds }

const outline_width = 6.0

fn font_of(news: News, growth: F64) -> Text {
  size = (if news.points >= 50 or news.subject is :balcony(_) { 27.0 } else { 19.0 }) * growth
  "italic 700 {size.to_fixed(0)}px Georgia, serif"
}

// What the words would cover if they were full grown and hadn't been moved, with a little to spare.
pub fn home_of(pen: Pen, callout: Callout) -> Area {
  pen.font = font_of(callout.news, 1.0)
  ink = pen.measure_text(callout.news.callout_text())
  margin = outline_width / 2.0 + 1.0
  reach = max(ink.width / 2.0, max(ink.actual_bounding_box_left, ink.actual_bounding_box_right))
  (x, y) = (callout.at.x, callout.baseline())
  Area {
    across: Span { low: x - reach - margin, high: x + reach + margin },
    down: Span {
      low: y - ink.font_bounding_box_ascent - margin,
      high: y + ink.font_bounding_box_descent + margin,
    },
  }
}

pub fn draw(pen: Pen, callout: Callout) {
  shift = callout.shift else return
  (x, y) = (callout.at.x + shift.x, callout.baseline() + shift.y)
  pen.global_alpha = min(1.0, 4.0 * (1.0 - callout.age / callout_seconds))
  pen.font = font_of(callout.news, min(1.0, 0.5 + 5.0 * callout.age))
  pen.stroke_style = colors.night
  pen.line_width = outline_width
  pen.stroke_text(callout.news.callout_text(), x, y)
  pen.fill_style = match callout.news.event {
    :wish_granted => "#5df0ac"
    :wish_lost => "#ff9d9d"
    else => if callout.news.points > 0 { colors.gold } else { "#e3d5f5" }
  }

  pen.fill_text(callout.news.callout_text(), x, y)
  pen.global_alpha = 1
}
