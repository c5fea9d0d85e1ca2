// Blends a hairline fold once. At a pixel that's in one of a part's slivers, the faces that only
// graze it count as one layer, so just the most opaque of them is blended.

part of picture

spec fn is_in_sliver(mesh: [Face], x: Int, y: Int) -> Bool {
  any face in mesh { is_sliver(face.corners) and covers(face.corners, x, y) }
}

// What one part's faces are painted with.
internal data Paintwork { piece: read Piece, sampling: Sampling, layer: Layer }

// The rule: whether a face's paint is blended into a pixel.
spec fn Paintwork.blends(self, mesh: [Face], index: Int, x: Int, y: Int) -> Bool {
  0 <= index < mesh.size and covers(mesh[index].corners, x, y) and not @spares(mesh, index, x, y)
}

spec fn Paintwork.spares(self, mesh: [Face], index: Int, x: Int, y: Int) -> Bool {
  0 <= index < mesh.size
    and is_in_sliver(mesh, x, y)
    and grazes(mesh[index].corners, x, y)
    and @chosen(mesh, mesh.size, x, y) != index
}

// The most opaque of the first `count` faces that graze a pixel, and on a tie the last.
spec fn Paintwork.chosen(self, mesh: [Face], count: Int, x: Int, y: Int) -> Int? {
  decreases max(count, 0)
  claim if result is some(index) {
    0 <= index < count <= mesh.size and grazes(mesh[index].corners, x, y)
  }

  claim every i in 0..count {
    if count <= mesh.size and grazes(mesh[i].corners, x, y) {
      result is some(index) and @opacity_of(mesh, index, x, y) >= @opacity_of(mesh, i, x, y)
    }
  }

  if count <= 0 or count > mesh.size { return none }

  spec (earlier, last) = (@chosen(mesh, count - 1, x, y), count - 1)
  if not grazes(mesh[last].corners, x, y) { return earlier }
  if earlier is some(other) and @opacity_of(mesh, other, x, y) > @opacity_of(mesh, last, x, y) {
    earlier
  } else {
    last
  }
}

spec fn Paintwork.opacity_of(self, mesh: [Face], index: Int, x: Int, y: Int) -> Int {
  face = mesh.get(index) else return 0
  if face.triangle >= @piece.triangles.size { return 0 }
  alpha_of(
    painter_for(@piece, @sampling, @layer)
      .paint_at(source_of(@piece, face.triangle), face.corners, x, y)
  )
}

// Sparing opens no crack: where any face covers a pixel, one that's as opaque is blended.
internal proof fn hairlines_leave_no_crack(
  work: Paintwork,
  mesh: [Face],
  index: Int,
  x: Int,
  y: Int,
) {
  require 0 <= index < mesh.size, covers(mesh[index].corners, x, y)

  claim any shown in 0..mesh.size {
    work.blends(mesh, shown, x, y)
      and work.opacity_of(mesh, shown, x, y) >= work.opacity_of(mesh, index, x, y)
  }
}

// In a sliver, two faces are never both blended, unless one covers the pixel by a hairline or more.
internal proof fn hairlines_are_blended_once(
  work: Paintwork,
  mesh: [Face],
  a: Int,
  b: Int,
  x: Int,
  y: Int,
) {
  require is_in_sliver(mesh, x, y), a != b, work.blends(mesh, a, x, y), work.blends(mesh, b, x, y)

  claim not grazes(mesh[a].corners, x, y) or not grazes(mesh[b].corners, x, y)
}

// Returns the pixels that each face spares, or none if no pixel is in a sliver, as is usual.
fn Paintwork.spared_places(self, mesh: [Face]) -> List<List<Place>>? {
  proved require are_faces_of(mesh, @piece)

  claim if result is some(spared) {
    spared.size == mesh.size and every i, places in spared {
      every x: Int {
        every y: Int { places.has((x, y)) == @spares(mesh, i, x, y) }
      }
    }
  } else {
    every x: Int {
      every y: Int { not is_in_sliver(mesh, x, y) }
    }
  }

  var choices = in_slivers(mesh)
  if choices.is_empty() { return none }

  grazed = mesh.map(face => grazed_by(face.corners))
  for index, places in grazed {
    invariant every x: Int {
      every y: Int { @has_chosen(mesh, choices, index, x, y) }
    }

    @choose(mesh, edit choices, index, places)
  }

  List.filled_by(mesh.size, index => lost_by(index, grazed[index], choices))
}

// Returns those of a face's pixels at which another was chosen.
fn lost_by(index: Size, places: [Place], choices: Map<Place, Choice>) -> List<Place> {
  claim every x: Int {
    every y: Int {
      result.has((x, y))
        == (places.has((x, y)) and choices.get((x, y)) is some(choice) and choice.face != index)
    }
  }

  places.filter(place => choices.get(place) is some(choice) and choice.face != index)
}

// The face that's chosen so far at a pixel.
data Choice { face: Int? }

spec fn Paintwork.has_chosen(
  self,
  mesh: [Face],
  choices: Map<Place, Choice>,
  count: Int,
  x: Int,
  y: Int,
) -> Bool {
  if choices.get((x, y)) is some(choice) {
    is_in_sliver(mesh, x, y) and choice.face == @chosen(mesh, count, x, y)
  } else {
    not is_in_sliver(mesh, x, y)
  }
}

// Returns the pixels that are in slivers, with no face chosen yet.
fn in_slivers(mesh: [Face]) -> Map<Place, Choice> {
  claim every x: Int {
    every y: Int {
      result.get((x, y)) == if is_in_sliver(mesh, x, y) { Choice { face: none } } else { none }
    }
  }

  var choices = Map<Place, Choice>()
  for i, face in mesh {
    invariant every x: Int {
      every y: Int {
        choices.get((x, y))
          == if is_in_sliver(mesh[..i], x, y) { Choice { face: none } } else { none }
      }
    }

    if not is_thin(face.corners) { continue }
    prove every x: Int {
      every y: Int {
        if covers(face.corners, x, y) { grazes(face.corners, x, y) }
      }
    } by {
      slivers_only_graze(face.corners, x, y)
    }

    places = grazed_by(face.corners)
    for k, place in places {
      invariant every x: Int {
        every y: Int {
          spec is_found = is_in_sliver(mesh[..i], x, y) or places[..k].has((x, y))
          choices.get((x, y)) == if is_found { Choice { face: none } } else { none }
        }
      }

      choices[place] = Choice { face: none }
    }
  }

  choices
}

// Weighs one more face, at the pixels that it grazes. The paint is only sampled if it has a rival.
fn Paintwork.choose(
  self,
  mesh: [Face],
  edit choices: Map<Place, Choice>,
  index: Size,
  places: [Place],
) {
  proved require are_faces_of(mesh, @piece), index < mesh.size
  proved require every x: Int {
    every y: Int {
      @has_chosen(mesh, choices, index, x, y)
        and places.has((x, y)) == grazes(mesh[index].corners, x, y)
    }
  }

  claim every x: Int {
    every y: Int { @has_chosen(mesh, choices, index + 1, x, y) }
  }

  for i, place in places {
    invariant every x: Int {
      every y: Int {
        @has_chosen(mesh, choices, index + Int(places[..i].has((x, y))), x, y)
      }
    }

    edit choice = choices.get(place) else continue
    if choice.face is some(other)
        and @opacity_at(mesh, other, place) > @opacity_at(mesh, index, place) {
      continue
    }

    choice.face = index
  }
}

fn Paintwork.opacity_at(self, mesh: [Face], index: Size, place: Place) -> u32 {
  proved require are_faces_of(mesh, @piece), index < mesh.size
  proved require covers(mesh[index].corners, place.0, place.1)
  claim result == @opacity_of(mesh, index, place.0, place.1)

  face = mesh[index]
  painter = painter_for(@piece, @sampling, @layer)
  alpha_of(painter.sample(source_of(@piece, face.triangle), face.corners, place.0, place.1))
}
