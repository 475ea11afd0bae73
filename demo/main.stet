// Marbles a sheet, and writes it to standard output. "svg" paints the outlines, and "ppm" asks for
// the ink at each pixel. Both give the same picture. A second argument can name a recipe.

import io
import marbling { Action, Bath, Comb, Drop, Sheet, Swirl, Wave, point }
import markup
import math { pi }
import random

// The sheet is measured in pixels, with y running down.
const width = 900
const height = 600
const page = Sheet { least: point(0, 0), greatest: point(width, height) }

data Color { red: u8, green: u8, blue: u8 }

const paper = Color { red: 244, green: 234, blue: 213 }
const navy = Color { red: 24, green: 49, blue: 83 }
const teal = Color { red: 52, green: 127, blue: 133 }
const gold = Color { red: 224, green: 169, blue: 72 }
const madder = Color { red: 166, green: 52, blue: 48 }

fn nonpareil() -> List<Action<Color>> {
  var actions = List<Action<Color>>(), rng = random.new(1)

  // Each color is sprinkled over the last, in smaller drops.
  for (ink, radius) in [(navy, 85.0), (teal, 62.0), (madder, 46.0), (gold, 34.0), (paper, 26.0)] {
    for _ in 0..24 {
      center = point(rng.float() * width, rng.float() * height)
      actions.push(:drop(Drop { center, radius, ink }))
    }
  }

  // A wide rake goes across and comes back between its own tracks, which draws the drops into
  // bands.
  rake = Comb { through: point(0, 300), pull: point(260, 0), reach: 40, teeth: 9, spacing: 160 }
  actions.push(:comb(rake))
  actions.push(:comb(Comb { ..rake.reversed(), through: point(0, 380) }))

  // A fine comb feathers the bands.
  actions.push(:comb(Comb {
    through: point(450, 0),
    pull: point(0, 55),
    reach: 9,
    teeth: 41,
    spacing: 45,
  }))

  actions
}

fn curls() -> List<Action<Color>> {
  curl = Swirl { center: point(260, 230), angle: 7, reach: 55 }
  [:swirl(curl), :swirl(Swirl { ..curl.reversed(), center: point(660, 390) })]
}

// The teeth are closer than their reach, so they carry all the ink along, and its columns snake.
fn serpentine() -> List<Action<Color>> {
  wave = Wave { shape: :smooth, sway: 30, wavelength: 300 }
  [
    :comb(Comb {
      through: point(450, 0),
      pull: point(0, 120),
      reach: 120,
      teeth: 15,
      spacing: 90,
      wave,
    }),
  ]
}

// The second stroke's teeth run midway between the first's and swing the other way, so their paths
// touch and part. Each gap between them gathers a fan.
fn bouquet() -> List<Action<Color>> {
  spacing = 180.0
  wave = Wave { shape: :smooth, sway: spacing / 4.0, wavelength: 300 }
  first = Comb { through: point(450, 0), pull: point(0, 110), reach: 20, teeth: 9, spacing, wave }
  through = first.through + point(spacing / 2.0, 0)
  [:comb(first), :comb(Comb { ..first, through, wave: Wave { ..wave, phase: pi } })]
}

fn Color.css(self) -> Text { "#{@red.hex(2)}{@green.hex(2)}{@blue.hex(2)}" }

fn svg(bath: Bath<Color>) -> Html {
  var shapes = List<Html>()
  for outline in bath.outlines(tolerance: 0.25, sheet: page) {
    points = outline.points.map(at => "{at.x.to_fixed(2)},{at.y.to_fixed(2)}").join(" ")
    shapes.push("<polygon fill='{outline.ink.css()}' points='{points}'/>")
  }

  """
    <svg xmlns='http://www.w3.org/2000/svg' width='{width}' height='{height}'>
    <rect width='{width}' height='{height}' fill='{paper.css()}'/>{shapes}</svg>
    """
}

fn ppm(bath: Bath<Color>) -> List<u8> {
  var bytes = concat(["P6 {width} {height} 255\n"])
  for y in 0..height {
    for x in 0..width {
      color = bath.ink_at(point(F64(x) + 0.5, F64(y) + 0.5)) else paper
      bytes.extend([color.red, color.green, color.blue])
    }
  }

  bytes
}

fn usage() -> u8 {
  Log.line("give svg or ppm, and then serpentine or bouquet if you want one of those")
  2
}

fn main() -> u8 {
  args = Env.args()
  finish = match args {
    [_] => curls()
    [_, "serpentine"] => serpentine()
    [_, "bouquet"] => bouquet()
    else => return usage()
  }

  bath = Bath.of(nonpareil() + finish)
  match args {
    ["svg", ..] => Console.print(svg(bath).text())
    ["ppm", ..] => io.write_stdout(ppm(bath))
    else => return usage()
  }

  0
}
