// In a joint's circle, the paint of its two parts counts together. This only changes part numbers.

part rules/joint_paint, proofs/joint_paint

import ./boxes { Extent, Window }
import ./canvas { Canvas, Layer, background, is_sound_pixel }
import ./joins { Center, Circle, Radius, is_in_circle, reaches }
import ./layout { Face, Layout, piece_of }
import ./painter { Painter }
import ./painting { faces_show, is_covered_by, paint_is_sound, painted, painter_covers }
import ./patch { Patch, around_circle, is_unclaimed, unclaimed }
import ./pixel { alpha_of, clear }
import ./rig { Rig }
import ./runs { Runs, run_length, run_range }
import ./sliver_blending { blends, chosen, opacity_of, spares }
import ./spans { covers }
import ./texture { Sampling }

internal fn close_joints(edit canvas: Canvas, rig: Rig, layout: Layout, sampling: Sampling) {
  proved require layout.suits(rig), has_owners(canvas, rig, layout, sampling, 0)
  claim has_owners(canvas, rig, layout, sampling, layout.circles.size)

  runs = layout.meshes.map(mesh => Runs(mesh.size, i => mesh[i].corners))
  for i, found in layout.circles {
    invariant has_owners(canvas, rig, layout, sampling, i)

    circle = found else continue

    // A pixel can only change hands where both parts have paint.
    window = around_circle(circle.center, circle.radius, canvas)
      .intersection(runs[Int(circle.layer) - 1].whole.window())
      .intersection(runs[Int(circle.other) - 1].whole.window())

    prove every x: Int {
      every y: Int {
        spec back = min(circle.layer, circle.other)
        if is_solid_together(rig, layout, sampling, circle, x, y) and canvas.layer_at(x, y) < back {
          window.has(x, y)
            and canvas.color_at(x, y) != clear
            and opacity(rig, layout, sampling, circle.layer, x, y) > 0
            and opacity(rig, layout, sampling, circle.other, x, y) > 0
        }
      }
    } by {
      opacity_shows(rig, layout, sampling, circle.layer, layout.order.size, x, y)
      opacity_shows(rig, layout, sampling, circle.other, layout.order.size, x, y)
      owner_is_nearest(rig, layout, sampling, i, x, y)
    }

    if not window.is_empty() {
      close_joint(edit canvas, rig, layout, runs, sampling, circle, window)
    }
  }
}

// Whether these are the runs of each of a layout's meshes.
spec fn are_runs_in(runs: [Runs], layout: Layout) -> Bool {
  runs.size == layout.meshes.size and every position, mesh in layout.meshes {
    runs[position].are_for(mesh.size)
      and every i, face in mesh { runs[position].hold(i, face.corners) }
  }
}

// Each step keeps fewer pixels: those that nothing as near has claimed, those of them where the
// front part has paint, and then those where the back one does too.
fn close_joint(
  edit canvas: Canvas,
  rig: Rig,
  layout: Layout,
  runs: [Runs],
  sampling: Sampling,
  circle: Circle,
  window: Window,
) {
  proved require layout.suits(rig), are_runs_in(runs, layout), layout.circles.has(circle)
  proved require not window.is_empty(), window.right <= canvas.width, window.bottom <= canvas.height

  claim canvas.width == old canvas.width
    and canvas.height == old canvas.height
    and canvas.colors == old canvas.colors
  claim every x: Int {
    every y: Int {
      spec back = min(circle.layer, circle.other)
      canvas.layer_at(x, y)
        == if window.has(x, y)
            and is_unclaimed(old canvas, back, x, y)
            and opacity(rig, layout, sampling, circle.layer, x, y) > 0
            and opacity(rig, layout, sampling, circle.other, x, y) > 0
            and is_solid_together(rig, layout, sampling, circle, x, y) {
              back
            } else {
              (old canvas).layer_at(x, y)
            }
    }
  }

  (back, front) = (min(circle.layer, circle.other), max(circle.layer, circle.other))
  near = opacities(rig, layout, runs, sampling, front, unclaimed(canvas, window, back))
  far = opacities(rig, layout, runs, sampling, back, near)
  level = max(piece_of(rig, layout, back).solid_alpha, piece_of(rig, layout, front).solid_alpha)
  claim_solid(edit canvas, near, far, level, circle.center, circle.radius, back)
}

// Returns a layer's opacity at each pixel where `wanted` isn't 0, and 0 at the others.
fn opacities(
  rig: Rig,
  layout: Layout,
  runs: [Runs],
  sampling: Sampling,
  layer: Layer,
  wanted: Patch,
) -> Patch {
  proved require layout.suits(rig), are_runs_in(runs, layout)
  proved require background < layer <= layout.order.size

  claim result.window == wanted.window
  claim every x: Int {
    every y: Int {
      result.at(x, y)
        == if wanted.at(x, y) > 0 { opacity(rig, layout, sampling, layer, x, y) } else { 0 }
    }
  }

  painter = Painter { piece: piece_of(rig, layout, layer), sampling, layer }
  mesh = layout.meshes[Int(layer) - 1]
  var patch = Patch(wanted.window)
  if wanted.is_zero_in(wanted.window) { return patch }
  for run, extent in runs[Int(layer) - 1].extents {
    invariant has_measured(patch, wanted, painter, mesh, min(run * run_length, mesh.size))

    (start, end) = run_range(run, mesh.size)
    if wanted.is_zero_under(extent) {
      proof far_faces_add_nothing(patch, wanted, painter, mesh, extent, start, end)
      continue
    }

    for i in start..end {
      invariant has_measured(patch, wanted, painter, mesh, i)

      face = mesh[i]
      if wanted.is_zero_under(Extent.around(face.corners)) { continue }
      patch.measure(wanted, painter, face)
    }
  }

  patch
}

// Gives `layer` the pixels of a circle where `far` isn't 0, and the two add up to `level`.
fn claim_solid(
  edit canvas: Canvas,
  near: Patch,
  far: Patch,
  level: u8,
  center: Center,
  radius: Radius,
  layer: Layer,
) {
  proved require near.window == far.window,
    far.window.right <= canvas.width,
    far.window.bottom <= canvas.height

  claim canvas.width == old canvas.width
    and canvas.height == old canvas.height
    and canvas.colors == old canvas.colors
  claim every x: Int {
    every y: Int {
      canvas.layer_at(x, y)
        == if far.at(x, y) > 0
            and near.at(x, y) + far.at(x, y) >= level
            and is_in_circle(center, radius, x, y) {
              layer
            } else {
              (old canvas).layer_at(x, y)
            }
    }
  }

  window = far.window
  for row in window.top..window.bottom {
    if far.is_zero_in(Window { ..window, top: row, bottom: row + 1 }) { continue }
    (nears, fars) = (near.row(row), far.row(row))
    for k, alpha in fars {
      invariant every x: Int {
        every y: Int {
          canvas.layer_at(x, y)
            == if (y < row or (y == row and x < window.left + k))
                and far.at(x, y) > 0
                and near.at(x, y) + far.at(x, y) >= level
                and is_in_circle(center, radius, x, y) {
                  layer
                } else {
                  (old canvas).layer_at(x, y)
                }
        }
      }

      column = window.left + k
      if alpha > 0 and Int(alpha) + nears[k] >= level and reaches(center, radius, column, row) {
        canvas.layers[row * canvas.width + column] = layer
      }
    }
  }
}
