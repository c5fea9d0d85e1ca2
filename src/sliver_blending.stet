// Blends a hairline fold once. At a pixel that's in one of a part's slivers, the faces that only
// graze it count as one layer, so just the most opaque of them is blended.

part rules/sliver_blending

import ./layout { Face, are_faces_of }
import ./painter { Painter }
import ./pixel { alpha_of }
import ./sliver_geometry { Place, grazed_by, grazes, is_sliver, is_thin, slivers_only_graze }
import ./spans { covers }

// For each pixel that's in a sliver, the face that's chosen there so far, if any.
type Choices = Map<Place, Int?>

const undecided: Int? = none

// Returns the pixels that each face spares, or none if no pixel is in a sliver, as is usual.
internal fn spared_places(painter: Painter, mesh: [Face]) -> List<List<Place>>? {
  proved require are_faces_of(mesh, painter.piece)

  claim if result is some(spared) {
    spared.size == mesh.size and every i, places in spared {
      every x: Int {
        every y: Int { places.has((x, y)) == spares(painter, mesh, i, x, y) }
      }
    }
  } else {
    every x: Int {
      every y: Int { not is_in_sliver(mesh, x, y) }
    }
  }

  var choices = in_slivers(mesh)
  if choices.is_empty() { return none }

  grazed = mesh.map(face => grazed_by(face.corners))
  for index, places in grazed {
    invariant every x: Int {
      every y: Int { has_chosen(painter, mesh, choices, index, x, y) }
    }

    choose(painter, mesh, edit choices, index, places)
  }

  List.filled_by(mesh.size, index => lost_by(index, grazed[index], choices))
}

// Returns those of a face's pixels at which another was chosen.
fn lost_by(index: Size, places: [Place], choices: Choices) -> List<Place> {
  claim every x: Int {
    every y: Int {
      result.has((x, y))
        == (places.has((x, y)) and choices.get((x, y)) is some(choice) and choice != index)
    }
  }

  places.filter(place => choices.get(place) is some(choice) and choice != index)
}

spec fn has_chosen(
  painter: Painter,
  mesh: [Face],
  choices: Choices,
  count: Int,
  x: Int,
  y: Int,
) -> Bool {
  if choices.get((x, y)) is some(choice) {
    is_in_sliver(mesh, x, y) and choice == chosen(painter, mesh, count, x, y)
  } else {
    not is_in_sliver(mesh, x, y)
  }
}

// Returns the pixels that are in slivers, with no face chosen yet.
fn in_slivers(mesh: [Face]) -> Choices {
  claim every x: Int {
    every y: Int {
      result.get((x, y)) == if is_in_sliver(mesh, x, y) { some(undecided) } else { none }
    }
  }

  var choices = Choices()
  for i, face in mesh {
    invariant every x: Int {
      every y: Int {
        choices.get((x, y)) == if is_in_sliver(mesh[..i], x, y) { some(undecided) } else { none }
      }
    }

    if not is_thin(face.corners) { continue }
    prove every x: Int {
      every y: Int {
        if covers(face.corners, x, y) { grazes(face.corners, x, y) }
      }
    } by {
      slivers_only_graze(face.corners, x, y)
    }

    places = grazed_by(face.corners)
    for k, place in places {
      invariant every x: Int {
        every y: Int {
          spec is_found = is_in_sliver(mesh[..i], x, y) or places[..k].has((x, y))
          choices.get((x, y)) == if is_found { some(undecided) } else { none }
        }
      }

      choices[place] = undecided
    }
  }

  choices
}

// Weighs one more face, at the pixels that it grazes. The paint is only sampled if it has a rival.
fn choose(painter: Painter, mesh: [Face], edit choices: Choices, index: Size, places: [Place]) {
  proved require are_faces_of(mesh, painter.piece), index < mesh.size
  proved require every x: Int {
    every y: Int {
      has_chosen(painter, mesh, choices, index, x, y)
        and places.has((x, y)) == grazes(mesh[index].corners, x, y)
    }
  }

  claim every x: Int {
    every y: Int { has_chosen(painter, mesh, choices, index + 1, x, y) }
  }

  for i, place in places {
    invariant every x: Int {
      every y: Int {
        has_chosen(painter, mesh, choices, index + Int(places[..i].has((x, y))), x, y)
      }
    }

    edit choice = choices.get(place) else continue
    if choice is some(other)
        and sampled_opacity(painter, mesh[other], place)
          > sampled_opacity(painter, mesh[index], place) {
      continue
    }

    choice = index
  }
}

fn sampled_opacity(painter: Painter, face: Face, place: Place) -> u32 {
  proved require painter.has(face), covers(face.corners, place.0, place.1)
  claim result == alpha_of(painter.paint_at(face, place.0, place.1))

  alpha_of(painter.sample(face, place.0, place.1))
}
