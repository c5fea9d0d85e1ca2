// Times the demo's hero at several sizes.

import cutout { Brush, Sampling, Style }
import extra/timing
import ../demo/hero

fn main() {
  rig = hero.rig()
  report = timing.run((edit bench) => {
    for (zoom, line_width) in [(0.25, 1), (1.0, 2), (4.0, 8)] {
      poses = timing.inputs(hero.stances.map(stance => hero.pose(rig, stance, zoom)))
      for sampling in Sampling.all {
        style = Style { line_width, sampling }
        bench.time("zoom {zoom}, {sampling.name}", poses, pose => cutout.draw(rig, pose, style))
      }

      for (name, style) in [
        ("line width 3", Style { line_width: 3 }),
        ("brush 3", Style { brush: Brush(3.0, 3.0) }),
        ("brush 3, tapered and leaning", Style { brush: Brush(3.0, 3.0, 24.0 * zoom, (60, 80)) }),
      ] {
        bench.time("zoom {zoom}, {name}", poses, pose => cutout.draw(rig, pose, style))
      }
    }
  })

  Console.print(report.text())
}
