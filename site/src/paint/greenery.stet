// Paints the fir that the baubles hang on. It's scattered at random, from the caller's seed.
import browser
import math { pi, tau }
import random { Rng }
import ../layout { Swag, middle }
import ./pen { Spot, glow, gold, rgb, stroke, toward_angle, trace }

const dark_fir = rgb(0x0d3b2c)
const light_fir = rgb(0x3f9466)

pub fn tree(pen: CanvasRenderingContext2D, edit rng: Rng) {
  (top, bottom, half_width) = (layout.tree_top - 70.0, layout.tree_bottom - 40.0, 610.0)
  pen.fill_style = "#3b2416"
  pen.fill_rect(middle - 45.0, bottom, 90, 110)
  trace(pen, [
    Spot { x: middle, y: top },
    Spot { x: middle + half_width, y: bottom },
    Spot { x: middle - half_width, y: bottom },
  ])
  pen.fill_style = "#082219"
  pen.fill()

  // The upper boughs are painted last, so that they lie over the lower ones.
  for i in reverse 0..900 {
    down = (F64(i) / 900.0).sqrt()
    across = 2.0 * rng.float() - 1.0
    start = Spot {
      x: middle + across * down * (half_width - 20.0),
      y: top + down * (bottom - top - 40.0),
    }

    sprig(pen, edit rng, start, pi / 2.0 - 1.25 * across)
  }

  star(pen, Spot { x: middle, y: top - 20.0 })
}

pub fn wreath(pen: CanvasRenderingContext2D, edit rng: Rng) {
  center = Spot { x: layout.wreath.x, y: layout.wreath.y }
  for _ in 0..900 {
    angle = tau * rng.float()
    outward = 2.0 * rng.float() - 1.0
    start = center + toward_angle(angle) * (layout.wreath.radius + 95.0 * outward)
    sprig(pen, edit rng, start, angle + pi / 2.0 - 0.6 * outward)
  }
}

pub fn swag(pen: CanvasRenderingContext2D, edit rng: Rng, rope: Swag) {
  for _ in 0..170 {
    x = layout.width * rng.float()
    along = if x < middle { 0.0 } else { pi }
    sprig(pen, edit rng, Spot { x, y: rope.height_at(x) }, along + 0.9 * (rng.float() - 0.5))
  }
}

fn sprig(pen: CanvasRenderingContext2D, edit rng: Rng, start: Spot, angle: F64) {
  length = 60.0 + 35.0 * rng.float()
  pen.begin_path()
  for step in 0..9 {
    base = start + toward_angle(angle) * (length * F64(step) / 9.0)
    for spread in [-0.65, 0.0, 0.65] {
      tip = base + toward_angle(angle + spread) * (30.0 - F64(step))
      pen.move_to(base.x, base.y)
      pen.line_to(tip.x, tip.y)
    }
  }

  pen.line_cap = :round
  stroke(pen, 3.0, dark_fir.toward(light_fir, rng.float().powi(2)).css())
}

fn star(pen: CanvasRenderingContext2D, center: Spot) {
  corners = List.filled_by(10, i => {
    center + toward_angle(tau * F64(i) / 10.0 - pi / 2.0) * (if i % 2 == 0 { 84.0 } else { 36.0 })
  })

  trace(pen, corners)
  pen.fill_style = gold.css()
  pen.fill()
  glow(pen, center, 280.0, gold, 0.6)
}
