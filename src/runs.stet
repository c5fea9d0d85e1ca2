// A mesh is searched in runs of triangles, and a run whose extent is far off is skipped. Triangles
// that are listed together usually lie together, as a grid's do. A pin searches a mesh as it is on
// its bitmap, and a joint as it is on the canvas.

import ./boxes { Extent, empty_extent }
import ./spans { Vertex }

pub const run_length = 64

// The extent of a whole mesh, and of each of its runs.
pub data Runs { whole: Extent, extents: List<Extent> }

// Whether there are just enough runs for that many triangles.
pub spec fn Runs.are_for(self, count: Int) -> Bool { @extents.size == count.ceil_div(run_length) }

// Whether the mesh's triangle at `index` is within its extents.
pub spec fn Runs.hold(self, index: Int, corners: [Vertex; 3]) -> Bool {
  @whole.holds(corners)
    and @extents.get(index / run_length) is some(extent)
    and extent.holds(corners)
}

pub inline fn Runs.new(count: Size, corners_of: pure fn(Size) -> [Vertex; 3]) -> Runs {
  claim result.are_for(count) and every i in 0..count { result.hold(i, corners_of(i)) }

  var whole = empty_extent, extents = List.filled(count.ceil_div(run_length), empty_extent)
  for i in 0..count {
    invariant every k in 0..i {
      whole.holds(corners_of(k)) and extents[k / run_length].holds(corners_of(k))
    }

    extent = Extent.around(corners_of(i))
    whole = whole.union(extent)
    extents[i / run_length] = extents[i / run_length].union(extent)
  }

  Runs { whole, extents }
}

// Returns where a run begins and ends, among `count` triangles.
pub inline fn run_range(run: Size, count: Size) -> (Size, Size) {
  proved require run * run_length < count

  (run * run_length, min((run + 1) * run_length, count))
}
