// A masked hero. The package only takes posed vertices, so the skeleton that moves them is here.

import cutout { Bitmap, Color, Joint, Mesh, Part, Pin, Point, Pose, Rig }
import ./paintings

// The parts, from back to front.
table Limb {
  far_forearm
  far_arm
  far_shin
  far_thigh
  near_shin
  near_thigh
  torso
  robe
  mask
  near_arm
  staff
  near_forearm
}

type Spot = (F64, F64)

// A part turns on its `pivot`, which is fixed to the `socket` on its parent's painting. With a
// `joint` radius of 0 the two aren't joined, and the line between them stays.
data Bone { parent: Limb?, socket: Spot, pivot: Spot, joint: F64 }

fn bone(limb: Limb) -> Bone {
  match limb {
    :torso => Bone { parent: none, socket: (0.0, 0.0), pivot: (30.0, 66.0), joint: 0.0 }
    :robe => Bone { parent: :torso, socket: (30.0, 62.0), pivot: (44.0, 4.0), joint: 26.0 }
    :mask => Bone { parent: :torso, socket: (32.0, 8.0), pivot: (32.0, 72.0), joint: 0.0 }
    :far_arm => Bone { parent: :torso, socket: (44.0, 27.0), pivot: (13.0, 13.0), joint: 15.0 }
    :near_arm => Bone { parent: :torso, socket: (13.0, 28.0), pivot: (13.0, 13.0), joint: 15.0 }
    :far_forearm => Bone { parent: :far_arm, socket: (13.0, 46.0), pivot: (11.0, 9.0), joint: 12.0 }
    :near_forearm => Bone {
      parent: :near_arm,
      socket: (13.0, 46.0),
      pivot: (11.0, 9.0),
      joint: 12.0,
    }
    :far_thigh => Bone { parent: :torso, socket: (36.0, 74.0), pivot: (14.0, 14.0), joint: 16.0 }
    :near_thigh => Bone { parent: :torso, socket: (24.0, 74.0), pivot: (14.0, 14.0), joint: 16.0 }
    :far_shin => Bone { parent: :far_thigh, socket: (14.0, 61.0), pivot: (12.0, 11.0), joint: 14.0 }
    :near_shin => Bone {
      parent: :near_thigh,
      socket: (14.0, 61.0),
      pivot: (12.0, 11.0),
      joint: 14.0,
    }
    :staff => Bone { parent: :near_forearm, socket: (11.0, 48.0), pivot: (28.0, 125.0), joint: 0.0 }
  }
}

fn painting(limb: Limb) -> Bitmap {
  match limb {
    :torso => paintings.torso()
    :robe => paintings.robe()
    :mask => paintings.mask()
    :staff => paintings.staff()
    :far_arm | :near_arm => paintings.upper_arm()
    :far_forearm | :near_forearm => paintings.forearm()
    :far_thigh | :near_thigh => paintings.thigh()
    :far_shin | :near_shin => paintings.shin()
  }
}

const umber = Color { red: 70, green: 34, blue: 12 }

// A brush inks the mask heavily, and the staff finely in a color of its own.
pub fn rig() -> Rig {
  parts = Limb.all.map(limb => {
    bitmap = painting(limb)
    cells = if limb is :robe { 6 } else { 1 }  // Only the robe bends.
    part = Part { mesh: Mesh.grid(bitmap, cells, cells), bitmap }
    match limb {
      :mask => Part { ..part, weight: 140 }
      :staff => Part { ..part, weight: 40, ink: umber }
      else => part
    }
  })

  joints = Limb.all.filter(limb => bone(limb).joint > 0.0).filter_map(limb => {
    Bone { parent, pivot, joint, .. } = bone(limb)
    Joint {
      center: Pin { part: Int(limb), at: Point(pivot.0, pivot.1) },
      other: Int(try parent),
      radius: joint,
    }
  })

  Rig(parts, Pin { part: Int(Limb.near_shin), at: Point(14.0, 69.0) }, joints)
}

// Each angle is in degrees, clockwise from the part's parent. `sway` blows the robe's hem sideways.
pub data Stance { angles: List<(Limb, F64)>, sway: F64 }

pub const stances: List<Stance> = [
  Stance {
    angles: [
      (:near_arm, 28.0),
      (:near_forearm, 22.0),
      (:staff, -54.0),
      (:far_arm, -38.0),
      (:far_forearm, 78.0),
      (:near_thigh, 8.0),
      (:near_shin, -8.0),
      (:far_thigh, -10.0),
      (:far_shin, 10.0),
    ],
    sway: 0.0,
  },
  Stance {
    angles: [
      (:torso, 16.0),
      (:mask, -10.0),
      (:robe, -14.0),
      (:near_arm, -25.0),
      (:near_forearm, -62.0),
      (:staff, 128.0),
      (:far_arm, 62.0),
      (:far_forearm, -50.0),
      (:near_thigh, -48.0),
      (:near_shin, 32.0),
      (:far_thigh, 12.0),
      (:far_shin, 42.0),
    ],
    sway: -12.0,
  },
  Stance {
    angles: [
      (:torso, -8.0),
      (:mask, -10.0),
      (:near_arm, 105.0),
      (:near_forearm, 50.0),
      (:staff, -135.0),
      (:far_arm, -80.0),
      (:far_forearm, -45.0),
      (:near_thigh, 16.0),
      (:near_shin, -8.0),
      (:far_thigh, -26.0),
      (:far_shin, 70.0),
    ],
    sway: 14.0,
  },
]

pub fn pose(rig: Rig, stance: Stance, zoom: F64) -> Pose {
  var posed = Pose { ..rig.rest_pose(), joint_scale: zoom }
  for limb in Limb.all {
    for edit point in posed.vertices[Int(limb)] {
      sway = if limb is :robe { stance.sway * (point.y() / 72.0).powi(2) } else { 0.0 }
      (x, y) = carried(limb, (point.x() + sway, point.y()), stance)
      point = Point(x * zoom, y * zoom)
    }
  }

  posed
}

// Returns where the skeleton takes a spot on a part's painting.
fn carried(limb: Limb, spot: Spot, stance: Stance) -> Spot {
  var place = spot, next: Limb? = limb
  while next is some(current) {
    Bone { parent, socket, pivot, .. } = bone(current)
    angle = (stance.angles.first_where(entry => entry.0 == current)?.1 else 0.0).to_radians()
    (x, y) = (place.0 - pivot.0, place.1 - pivot.1)
    place =
      (socket.0 + x * angle.cos() - y * angle.sin(), socket.1 + x * angle.sin() + y * angle.cos())
    next = parent
  }

  place
}
