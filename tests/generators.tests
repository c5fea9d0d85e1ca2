// Checks that the random figures show what they're meant to. The tests that draw them would pass
// with less to show, if the limbs drifted apart or the joints missed.

import cutout { Pose }
import random
import ./dots { owners }
import ./heroes { any_hero }
import ./scenes { BrushSettings, Scene }

test "most heroes' joints hide some lines, and leave others" {
  telling = List.filled_by(50, i => i).count(seed => {
    hero = any_hero(u32(seed), 20, [2])
    loose = Scene { ..hero, joints: [] }
    fused = Scene { ..hero, pose: Pose { ..hero.pose, joint_scale: 1000.0 } }
    hero.draw() != loose.draw() and hero.draw() != fused.draw()
  })

  expect telling > 25
}

test "most faded heroes have pixels that only a joint makes solid" {
  telling = List.filled_by(50, i => i).count(seed => {
    var rng = random.new(seed)
    hero = any_hero(u32(seed), 20, [0]).faded(edit rng)
    hero.draw() != Scene { ..hero, joints: [] }.draw()
  })

  expect telling > 25
}

test "most brushed heroes show their taper" {
  set_time_limit(120s)
  telling = List.filled_by(50, i => i).count(seed => {
    var rng = random.new(seed)
    hero = any_hero(u32(seed), 20, [0]).brushed(edit rng, 3)
    hero.draw()
      != Scene { ..hero, brush: hero.brush.map(b => BrushSettings { ..b, taper: 0 }) }.draw()
  })

  expect telling > 25
}

test "most flooded heroes lose some of their solid pixels, and keep others" {
  telling = List.filled_by(50, i => i).count(seed => {
    var rng = random.new(seed)
    hero = any_hero(u32(seed), 20, [0])
    0 < owners(hero.flooded(edit rng).draw()).size < owners(hero.draw()).size
  })

  expect telling > 25
}
