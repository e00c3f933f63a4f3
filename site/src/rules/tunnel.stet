// The tunnel's layout. Two tubes run from the west portal to the east, and four passages join them.
//
//            N1      N2      N3      N4      N5
//         ┌───────o───────o───────o───────o───────┐
//    West o       │P1     │P2     │P3     │P4     o East
//         └───────o───────o───────o───────o───────┘
//            S1      S2      S3      S4      S5
import json { Json }

pub const name = "Grauhorn Tunnel"
pub const passage_meters = 40

// The road over the mountain joins the portals without entering the tunnel.
pub const pass_road_meters = 7000

pub table Tube | label: Str {
  north        | "North tube"
  south        | "South tube"
}

// A point is a portal, which is outside, or a junction, where a passage meets a tube. `station`
// counts the points from the west, and `meters` is the distance from the west portal.
pub table Point | label: Str    | tube: Tube? | station: Int | meters: Int {
  west          | "West portal" | none        | 0            | 0
  north_1       | "P1 north"    | :north      | 1            | 480
  north_2       | "P2 north"    | :north      | 2            | 980
  north_3       | "P3 north"    | :north      | 3            | 1500
  north_4       | "P4 north"    | :north      | 4            | 2000
  south_1       | "P1 south"    | :south      | 1            | 480
  south_2       | "P2 south"    | :south      | 2            | 980
  south_3       | "P3 south"    | :south      | 3            | 1500
  south_4       | "P4 south"    | :south      | 4            | 2000
  east          | "East portal" | none        | 5            | 2450
}

// A section is what's swept in one go: a stretch of a tube, or a passage, which has no `tube`.
pub table Section | label: Str | tube: Tube? | start: Point | end: Point {
  n1              | "N1"       | :north      | :west        | :north_1
  n2              | "N2"       | :north      | :north_1     | :north_2
  n3              | "N3"       | :north      | :north_2     | :north_3
  n4              | "N4"       | :north      | :north_3     | :north_4
  n5              | "N5"       | :north      | :north_4     | :east
  s1              | "S1"       | :south      | :west        | :south_1
  s2              | "S2"       | :south      | :south_1     | :south_2
  s3              | "S3"       | :south      | :south_2     | :south_3
  s4              | "S4"       | :south      | :south_3     | :south_4
  s5              | "S5"       | :south      | :south_4     | :east
  p1              | "P1"       | none        | :north_1     | :south_1
  p2              | "P2"       | none        | :north_2     | :south_2
  p3              | "P3"       | none        | :north_3     | :south_3
  p4              | "P4"       | none        | :north_4     | :south_4
}

// Where a crew or a piece of equipment is. One that's within a section may be anywhere along it.
pub type Place = at(Point) | within(Section)

pub const places = Point.all.map(it => Place.at(it)) + Section.all.map(it => Place.within(it))

pub Tube is Json
pub Point is Json
pub Section is Json
pub Place is Json

pub fn Point.is_portal(self) -> Bool { @tube is none }

pub fn Section.is_passage(self) -> Bool { @tube is none }

pub fn Section.meters(self) -> Int { distance(@start, @end) }

pub fn Section.ends_at(self, point: Point) -> Bool { @start == point or @end == point }

pub fn Section.other_end(self, point: Point) -> Point {
  if point == @start { @end } else { @start }
}

// A passage opens onto both tubes, so it counts as part of each.
pub fn Section.is_part_of(self, tube: Tube) -> Bool { @tube == tube or @is_passage() }

pub fn Tube.own_sections(self) -> List<Section> {
  claim every section: Section { result.has(section) == (section.tube == self) }

  Section.all.filter(section => section.tube == self)
}

pub fn Place.is_part_of(self, tube: Tube) -> Bool {
  match self {
    :at(point) => point.tube == tube
    :within(section) => section.is_part_of(tube)
  }
}

pub fn Place.is_outside(self) -> Bool { self is :at(point) and point.is_portal() }

// No place underground is left out of both tubes.
claim every place: Place {
  (place == :at(:west) or place == :at(:east))
    != (place.is_part_of(:north) or place.is_part_of(:south))
}

// The claims about a clear tube rest on `is_part_of`, so this spells out what each tube has.
claim every section: Section {
  section.is_part_of(:north) == (section is not (:s1 | :s2 | :s3 | :s4 | :s5))
    and section.is_part_of(:south) == (section is not (:n1 | :n2 | :n3 | :n4 | :n5))
    and every tube: Tube {
      Place.within(section).is_part_of(tube) == section.is_part_of(tube)
    }
}

claim every point: Point {
  Place.at(point).is_part_of(:north) == (point is :north_1 | :north_2 | :north_3 | :north_4)
    and Place.at(point).is_part_of(:south) == (point is :south_1 | :south_2 | :south_3 | :south_4)
}

// Whether someone at this place may be standing at the point.
pub fn Place.touches(self, point: Point) -> Bool {
  claim result
    == (self == :at(point) or (self is :within(it) and (point == it.start or point == it.end)))

  match self {
    :at(here) => here == point
    :within(section) => section.ends_at(point)
  }
}

// The length of the shortest way between two points, with every door open.
pub fn distance(from: Point, to: Point) -> Int {
  changes_tube = not from.is_portal() and not to.is_portal() and from.tube != to.tube
  (from.meters - to.meters).abs() + (if changes_tube { passage_meters } else { 0 })
}

// The least that someone at this place has to cover to reach the point.
pub fn Place.distance_to(self, point: Point) -> Int {
  match self {
    :at(here) => distance(here, point)
    :within(section) => min(distance(section.start, point), distance(section.end, point))
  }
}
