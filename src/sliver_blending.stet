// Blends a hairline fold once. At a pixel that's in one of a part's slivers, the faces that only
// graze it count as one layer, so just the most opaque of them is blended.

part rules/sliver_blending

import ./canvas { Layer, Painter }
import ./layout { Face, are_faces_of }
import ./pixel { alpha_of }
import ./rig { Piece }
import ./sliver_geometry { Place, grazed_by, grazes, is_sliver, is_thin, slivers_only_graze }
import ./spans { Vertex, covers }
import ./texture { Sampling }

// What one part's faces are painted with.
internal data Paintwork { piece: read Piece, sampling: Sampling, layer: Layer }

internal fn painter_for(piece: Piece, sampling: Sampling, layer: Layer) -> Painter {
  claim identical(result.texture, piece.texture) and result.solid_alpha == piece.solid_alpha
  claim result.sampling == sampling and result.layer == layer

  Painter { texture: piece.texture, sampling, layer, solid_alpha: piece.solid_alpha }
}

// Returns where a triangle is on its part's bitmap.
internal fn source_of(piece: Piece, triangle: Size) -> [Vertex; 3] {
  require triangle < piece.triangles.size
  claim every k in 0..3 { result[k] == piece.vertices[piece.triangles[triangle][k]] }

  [a, b, c] = piece.triangles[triangle]
  [piece.vertices[a], piece.vertices[b], piece.vertices[c]]
}

// Returns the pixels that each face spares, or none if no pixel is in a sliver, as is usual.
internal fn Paintwork.spared_places(self, mesh: [Face]) -> List<List<Place>>? {
  proved require are_faces_of(mesh, @piece)

  claim if result is some(spared) {
    spared.size == mesh.size and every i, places in spared {
      every x: Int {
        every y: Int { places.has((x, y)) == @spares(mesh, i, x, y) }
      }
    }
  } else {
    every x: Int {
      every y: Int { not is_in_sliver(mesh, x, y) }
    }
  }

  var choices = in_slivers(mesh)
  if choices.is_empty() { return none }

  grazed = mesh.map(face => grazed_by(face.corners))
  for index, places in grazed {
    invariant every x: Int {
      every y: Int { @has_chosen(mesh, choices, index, x, y) }
    }

    @choose(mesh, edit choices, index, places)
  }

  List.filled_by(mesh.size, index => lost_by(index, grazed[index], choices))
}

// Returns those of a face's pixels at which another was chosen.
fn lost_by(index: Size, places: [Place], choices: Map<Place, Choice>) -> List<Place> {
  claim every x: Int {
    every y: Int {
      result.has((x, y))
        == (places.has((x, y)) and choices.get((x, y)) is some(choice) and choice.face != index)
    }
  }

  places.filter(place => choices.get(place) is some(choice) and choice.face != index)
}

// The face that's chosen so far at a pixel.
data Choice { face: Int? }

spec fn Paintwork.has_chosen(
  self,
  mesh: [Face],
  choices: Map<Place, Choice>,
  count: Int,
  x: Int,
  y: Int,
) -> Bool {
  if choices.get((x, y)) is some(choice) {
    is_in_sliver(mesh, x, y) and choice.face == @chosen(mesh, count, x, y)
  } else {
    not is_in_sliver(mesh, x, y)
  }
}

// Returns the pixels that are in slivers, with no face chosen yet.
fn in_slivers(mesh: [Face]) -> Map<Place, Choice> {
  claim every x: Int {
    every y: Int {
      result.get((x, y)) == if is_in_sliver(mesh, x, y) { Choice { face: none } } else { none }
    }
  }

  var choices = Map<Place, Choice>()
  for i, face in mesh {
    invariant every x: Int {
      every y: Int {
        choices.get((x, y))
          == if is_in_sliver(mesh[..i], x, y) { Choice { face: none } } else { none }
      }
    }

    if not is_thin(face.corners) { continue }
    prove every x: Int {
      every y: Int {
        if covers(face.corners, x, y) { grazes(face.corners, x, y) }
      }
    } by {
      slivers_only_graze(face.corners, x, y)
    }

    places = grazed_by(face.corners)
    for k, place in places {
      invariant every x: Int {
        every y: Int {
          spec is_found = is_in_sliver(mesh[..i], x, y) or places[..k].has((x, y))
          choices.get((x, y)) == if is_found { Choice { face: none } } else { none }
        }
      }

      choices[place] = Choice { face: none }
    }
  }

  choices
}

// Weighs one more face, at the pixels that it grazes. The paint is only sampled if it has a rival.
fn Paintwork.choose(
  self,
  mesh: [Face],
  edit choices: Map<Place, Choice>,
  index: Size,
  places: [Place],
) {
  proved require are_faces_of(mesh, @piece), index < mesh.size
  proved require every x: Int {
    every y: Int {
      @has_chosen(mesh, choices, index, x, y)
        and places.has((x, y)) == grazes(mesh[index].corners, x, y)
    }
  }

  claim every x: Int {
    every y: Int { @has_chosen(mesh, choices, index + 1, x, y) }
  }

  for i, place in places {
    invariant every x: Int {
      every y: Int {
        @has_chosen(mesh, choices, index + Int(places[..i].has((x, y))), x, y)
      }
    }

    edit choice = choices.get(place) else continue
    if choice.face is some(other)
        and @opacity_at(mesh, other, place) > @opacity_at(mesh, index, place) {
      continue
    }

    choice.face = index
  }
}

fn Paintwork.opacity_at(self, mesh: [Face], index: Size, place: Place) -> u32 {
  proved require are_faces_of(mesh, @piece), index < mesh.size
  proved require covers(mesh[index].corners, place.0, place.1)
  claim result == @opacity_of(mesh, index, place.0, place.1)

  face = mesh[index]
  painter = painter_for(@piece, @sampling, @layer)
  alpha_of(painter.sample(source_of(@piece, face.triangle), face.corners, place.0, place.1))
}
