// Grows one of the scenes, prints it as SVG, and logs a summary.

import frost { Growth }
import random
import ./picture
import ./scenes { Scene }

data Request { scene: Scene, particles: Size, seed: Int }

fn parse(args: [Text]) -> Request? {
  if args.size > 3 { return none }
  scene = try Scene.from_name(args.get(0) else "frost")
  particles = if args.get(1) is some(text) {
    try Size.of(try text.to_int())
  } else {
    scene.particles
  }

  Request { scene, particles, seed: try (args.get(2) else "1").to_int() }
}

fn main() -> u8 {
  request = parse(Env.args().map(arg => arg.text())) else {
    Log.line("usage: demo [frost | coral | soot | stain | sill] [PARTICLES] [SEED] > picture.svg")
    return 2
  }

  setup = request.scene.setup()
  var growth = Growth.new(setup), rng = random.new(request.seed)

  // A growth that stalls or runs out of room is still worth drawing.
  growth.grow(request.particles, () => rng.next()) catch reason {
    Log.line("stopped early: {reason}")
  }

  Console.print(picture.svg(growth.cluster(), setup.barriers, request.scene.hue))
  tally = growth.tally()
  Log.line("released {tally.released}, attached {tally.attached}, lost {tally.lost}")
  if growth.cluster().fractal_dimension() is some(dimension) {
    Log.line("fractal dimension {dimension.to_fixed(2)}")
  }

  0
}
