// Draws the car lot behind the dancers. It's kept pale, so that they stand out.
import browser
import math { pi }
import ../motion/lot { seat_width }
import ../motion/vector { Vector }
import ./camera { Camera }
import ./pen { Pen, disc, letter, line, oval, placed, polygon, slab }
import ./sky { Hour, horizon, repeat }

const day_paints = ["#e9a9a0", "#9fc3e6", "#f2dc9b", "#a9d6bd", "#cdb9e6", "#eef1f6"]
const night_paints = ["#96647a", "#6277ad", "#a08c78", "#63898c", "#7e6aad", "#908fb3"]
const car_tags = ["$999", "RUNS!", "$1,250", "AS IS", "WOW", "$799", "1 OWNER"]
const flag_colors = ["#ff8f85", "#ffffff", "#ffe07a", "#7fb8ff"]

const pole_spacing = 2.0 * seat_width
const pole_top = -285.0
const flags_per_span = 15

pub fn draw(pen: Pen, camera: Camera, hour: Hour, seconds: F64) {
  draw_asphalt(pen, camera, hour)
  repeat(camera, pole_spacing, -seat_width / 2.0, (_, x) => {
    draw_bunting(pen, x, hour, seconds)
    draw_pole(pen, x, hour)
  })

  repeat(camera, seat_width, seat_width / 2.0, (index, x) => {
    placed(pen, Vector { x, y: -4.0 }, 0.0, () => draw_car(pen, index, hour))
  })
}

fn draw_asphalt(pen: Pen, camera: Camera, hour: Hour) {
  (from, to) = (camera.top_left(), camera.bottom_right())
  shade = pen.create_linear_gradient(0, horizon, 0, to.y)
  shade.add_color_stop(0, if hour == :day { "#9aa1b5" } else { "#3b3960" })
  shade.add_color_stop(1, if hour == :day { "#565b73" } else { "#1c1b33" })
  pen.fill_style = shade
  pen.fill_rect(from.x, horizon, to.x - from.x, to.y - horizon)
  slab(
    pen,
    from.x,
    horizon - 4.0,
    to.x - from.x,
    7.0,
    if hour == :day { "#dfe3ee" } else { "#5d5888" },
  )

  // Each dancer has a parking space, whose lines spread out toward the viewer.
  middle = (from.x + to.x) / 2.0
  repeat(camera, seat_width, seat_width / 2.0, (_, x) => {
    ends = [25.0, to.y].map(y => Vector { x: x + (x - middle) * (y - 80.0) * 0.0012, y })
    line(pen, ends, "rgb(255 255 255 / 0.35)", 4.0)
  })
}

fn draw_pole(pen: Pen, x: F64, hour: Hour) {
  metal = if hour == :day { "#8f9ab5" } else { "#1d1a3d" }
  if hour == :night {
    glow = pen.create_linear_gradient(0, pole_top, 0, 60)
    glow.add_color_stop(0, "rgb(255 240 190 / 0.4)")
    glow.add_color_stop(1, "rgb(255 240 190 / 0)")
    pen.fill_style = glow
    pen.begin_path()
    for (dx, y) in [
      (-20.0, pole_top - 10.0),
      (20.0, pole_top - 10.0),
      (190.0, 60.0),
      (-190.0, 60.0),
    ] {
      pen.line_to(x + dx, y)
    }

    pen.fill()
  }

  slab(pen, x - 3.0, pole_top - 18.0, 6.0, horizon - pole_top + 18.0, metal)
  slab(pen, x - 19.0, pole_top - 16.0, 38.0, 8.0, "#fff6cf", corner: 4.0)
  slab(pen, x - 24.0, pole_top - 22.0, 48.0, 10.0, metal, corner: 4.0)
}

// A string of flags that sags from one pole to the next.
fn draw_bunting(pen: Pen, pole_x: F64, hour: Hour, seconds: F64) {
  knots = List.filled_by(flags_per_span + 1, knot => {
    share = F64(knot) / F64(flags_per_span)
    Vector { x: pole_x + share * pole_spacing, y: pole_top + 42.0 * (share * pi).sin() }
  })

  pen.global_alpha = if hour == :day { 0.9 } else { 0.5 }
  line(pen, knots, "#ffffff", 1.5)
  for flag in 0..flags_per_span {
    (left, right) = (knots[flag], knots[flag + 1])
    point = left.toward(right, 0.5)
      + Vector { x: 5.0 * (seconds * 4.0 - left.x * 0.035).sin(), y: 25.0 }
    polygon(
      pen,
      [left.toward(right, 0.12), point, left.toward(right, 0.88)],
      flag_colors[flag % flag_colors.size],
    )
  }

  pen.global_alpha = 1.0
}

fn draw_car(pen: Pen, index: Int, hour: Hour) {
  paints = if hour == :day { day_paints } else { night_paints }
  glass = if hour == :day { "#5f7899" } else { "#332f5c" }
  paint = paints[index.floor_mod(paints.size)]
  roof_end = if index.floor_mod(3) == 1 { 70.0 } else { 44.0 }
  oval(pen, 0.0, 1.0, 82.0, 6.0, "rgb(0 0 0 / 0.16)")
  slab(pen, -40.0, -66.0, roof_end + 40.0, 44.0, paint, corner: 17.0)
  slab(pen, -76.0, -39.0, 152.0, 29.0, paint, corner: 11.0)
  slab(pen, -33.0, -60.0, roof_end + 26.0, 21.0, glass, corner: 9.0)
  slab(pen, -77.0, -33.0, 9.0, 8.0, "#fff6cf", corner: 3.0)
  letter(
    pen,
    car_tags[index.floor_mod(car_tags.size)],
    roof_end / 2.0 - 20.0,
    -49.0,
    14.0,
    "#fff27a",
    widest: 60.0,
  )
  for x in [-45.0, 45.0] {
    disc(pen, x, -12.0, 13.0, "#454a62")
    disc(pen, x, -12.0, 6.0, "#c9cedd")
  }
}
