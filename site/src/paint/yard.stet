// The far end of the farm, where the table is laid.
import ../rules/course { Course }
import ./brush { Brush }

const cream = "#fff6e0"
const timber = "#7b5536"
const flag_colors = ["#d9452f", "#f6c343", "#fff6e0", "#3f8fc4"]

pub fn paint_yard(brush: Brush, course: Course) {
  brush.at(course.above(course.length() + 10.5, 0.2), 0.0, () => paint_barn(brush))
  brush.at(course.above(course.length() + 4.2, 0.1), 0.0, () => {
    paint_bunting(brush)
    paint_table(brush)
  })
}

fn paint_barn(brush: Brush) {
  roof = [(-2.9, 2.7), (-1.8, 4.5), (0.0, 5.3), (1.8, 4.5), (2.9, 2.7)]
  brush.box(-2.6, 0.0, 5.2, 2.8, "#b23d2c")
  brush.shape(roof, "#b23d2c")
  brush.line(roof, 0.22, "#54403f")
  brush.line(
    [(-1.1, 0.1), (-1.1, 2.3), (1.1, 2.3), (1.1, 0.1), (-1.1, 2.3), (1.1, 2.3), (-1.1, 0.1)],
    0.12,
    cream,
  )
  brush.disc(0.0, 3.7, 0.45, cream)
  brush.disc(0.0, 3.7, 0.33, "#54403f")
}

fn paint_bunting(brush: Brush) {
  string = List.filled_by(10, i => F64(i) * 0.46 - 2.07).map(x => (x, 2.7 + 0.12 * x * x))
  for x in [-2.07, 2.07] { brush.line([(x, 0.0), (x, 3.3)], 0.09, timber) }
  for i in 1..string.size {
    ((left, left_y), (right, right_y)) = (string[i - 1], string[i])
    tip = ((left + right) / 2.0, (left_y + right_y) / 2.0 - 0.45)
    brush.shape([(left, left_y), (right, right_y), tip], flag_colors[i % flag_colors.size])
  }
}

fn paint_table(brush: Brush) {
  for x in [-1.0, 1.0] { brush.line([(x * 1.1, 0.0), (x, 1.0)], 0.13, timber) }
  brush.box(-1.35, 0.65, 2.7, 0.54, cream)
  for i in 0..8 {
    brush.box(F64(i) * 0.36 - 1.35, 0.65, 0.18, 0.54, "#d9452f88")
  }

  for y in [0.65, 1.01] { brush.box(-1.35, y, 2.7, 0.18, "#d9452f88") }
  brush.shape([(-0.9, 1.31), (-0.7, 1.19), (-0.1, 1.19), (0.1, 1.31)], "#2f6497")
  brush.line([(0.75, 1.5), (0.8, 1.9)], 0.04, "#35702f")
  brush.blob(0.75, 1.38, 0.15, 0.21, "#3f8fc4")
  brush.disc(0.8, 1.92, 0.16, "#f6c343")
  brush.disc(0.8, 1.92, 0.07, timber)
}
