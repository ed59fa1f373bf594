// A flood fill, which the tests of patches and of specks take their expected answers from.

// A sounding, or the square that has it at its top left.
pub data Place { y: Int, x: Int }

pub Place is Ordered

pub fn Place.plus(self, x: Int, y: Int) -> Place { Place { x: @x + x, y: @y + y } }

pub const by_sides: [(Int, Int)] = [(1, 0), (0, 1), (-1, 0), (0, -1)]

pub const by_sides_or_corners: [(Int, Int)] = [
  (1, 0),
  (1, 1),
  (0, 1),
  (-1, 1),
  (-1, 0),
  (-1, -1),
  (0, -1),
  (1, -1),
]

// Groups the places that these steps join, in the order of each group's first place.
pub fn flooded(places: [Place], steps: [(Int, Int)]) -> List<Set<Place>> {
  var dry = Set.of(places), groups = List<Set<Place>>()
  for first in places {
    var group = Set<Place>(), pending: List<Place> = [first]
    while pending.pop() is some(place) {
      if not dry.swap_remove(place) { continue }
      group.add(place)
      for (x, y) in steps { pending.push(place.plus(x, y)) }
    }

    if not group.is_empty() { groups.push(group) }
  }

  groups
}
