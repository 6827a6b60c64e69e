// A chart of the favored joint's bend through the lap that the replay shows.
import browser
import ../figure/playhead { round_time }
import ../figure/point { Point, mix }
import ../rules/bird { Bird, degree }
import ../rules/routine { beat_length, lap_beats, lap_length }
import ./colors { honest_rgb, slip_rgb }
import ./surface { Surface, disc, line }

const sample_gap = 20
const top_degrees = 110.0
const label_color = "#b9b2d0"

// The side margins are half a slider's thumb, so that the slider below lines up with the chart.
const side_margin = 8.0
const top_margin = 20.0
const bottom_margin = 4.0

pub fn paint_trace(surface: Surface, bird: Bird, playhead: Int) {
  limit = bird.favored.limb.limit * degree
  paint_strains(surface, bird)
  paint_limit(surface, limit)

  curve =
    List.filled_by(lap_length / sample_gap + 1, at => on_curve(surface, bird, at * sample_gap))
  just_over_limit = plot(surface, 0, limit).y - 1.0
  paint_between(surface, curve, 0.0, just_over_limit, "rgb({slip_rgb})")
  paint_between(surface, curve, just_over_limit, surface.height, "rgb({honest_rgb})")

  now = on_curve(surface, bird, playhead)
  line(
    surface.pen,
    [Point { ..now, y: top_margin }, Point { ..now, y: surface.height }],
    1.0,
    "#fff8e280",
  )
  disc(surface.pen, now, 3.5, "#fff8e2")
}

// Shades and names each turn and dash. The lap starts partway through a beat, so one beat is split.
fn paint_strains(surface: Surface, bird: Bird) {
  pen = surface.pen
  pen.font = "12px system-ui, sans-serif"
  pen.text_align = :center
  for beat in 0..=lap_beats {
    start = beat * beat_length - bird.routine.phase(round_time(bird, 0))
    move = bird.routine.move(round_time(bird, start))
    if move != :turn and move != :dash { continue }
    left = plot(surface, max(start, 0), 0).x
    right = plot(surface, min(start + beat_length, lap_length), 0).x
    pen.fill_style = "rgb(190 180 235 / 0.12)"
    pen.fill_rect(left + 0.5, 0, right - left - 1.0, surface.height)
    pen.fill_style = label_color
    if right - left > 24.0 { pen.fill_text(move.name, (left + right) / 2.0, 13) }
  }
}

fn paint_limit(surface: Surface, limit: Int) {
  surface.pen.save()
  surface.pen.set_line_dash([3.0, 5.0])
  line(surface.pen, [plot(surface, 0, limit), plot(surface, lap_length, limit)], 1.0, label_color)
  surface.pen.restore()
}

// Paints just the part of the curve that lies between two heights.
fn paint_between(surface: Surface, curve: [Point], top: F64, bottom: F64, color: Str) {
  pen = surface.pen
  pen.save()
  pen.begin_path()
  pen.rect(0, top, surface.width, bottom - top)
  pen.clip()
  line(pen, curve, 2.0, color)
  pen.restore()
}

fn on_curve(surface: Surface, bird: Bird, playhead: Int) -> Point {
  plot(surface, playhead, bird.bend(bird.favored, round_time(bird, playhead)))
}

fn plot(surface: Surface, playhead: Int, bend: Int) -> Point {
  Point {
    x: mix(side_margin, surface.width - side_margin, F64(playhead) / F64(lap_length)),
    y: mix(surface.height - bottom_margin, top_margin, F64(bend) / F64(degree) / top_degrees),
  }
}
