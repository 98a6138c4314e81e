import ../helpers { seeds }
import ../music/dials { Dials }

expect point(90.0, 100.0).x == 100.0
expect point(0.0, 100.0).y == -100.0

test "long syllables on quick notes don't overlap, even across the top of the circle" {
  tune = seeds("through strengths *a *a *a *stretched scrounged\n".repeat(each(1, 4, 11)), Dials {})
  Lyrics { font_size, angles } = Layout(tune).lyrics(tune)
  widths = tune.verse.syllables.map(it => width_in_ems(it.lyric()) * font_size)
  for i in 0..angles.size {
    next = (i + 1) % angles.size
    apart = angles[next] - angles[i] + if next == 0 { 360.0 } else { 0.0 }
    expect apart / 360.0 * tau * lyric_ring >= (widths[i] + widths[next]) / 2.0
  }
}
