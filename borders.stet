// Ways along a sheet's border. A way is the number of corners that it passes, which is positive if
// it runs from the x axis toward y, and negative if it runs back.

part of sheets

// A positive way passes them in this order.
type SheetCorner = least_x_least_y | greatest_x_least_y | greatest_x_greatest_y | least_x_greatest_y

// The way that goes once around the sheet.
const lap = 4

// A way that goes no more than once around.
type ShortWay = Int where -lap <= it <= lap

fn Sheet.place_of(self, corner: SheetCorner) -> Point {
  match corner {
    :least_x_least_y => @least
    :greatest_x_least_y => vec2(@greatest.x, @least.y)
    :greatest_x_greatest_y => @greatest
    :least_x_greatest_y => vec2(@least.x, @greatest.y)
  }
}

spec fn Sheet.is_corner(self, at: Point) -> Bool {
  (at.x == @least.x or at.x == @greatest.x) and (at.y == @least.y or at.y == @greatest.y)
}

// Returns the corner that a point of the border is at, or that a positive way to it has last
// passed.
fn Sheet.last_corner(self, at: Point) -> SheetCorner {
  if at.y == @least.y and at.x < @greatest.x { return :least_x_least_y }
  if at.x == @greatest.x and at.y < @greatest.y { return :greatest_x_least_y }
  if at.y == @greatest.y and at.x > @least.x { :greatest_x_greatest_y } else { :least_x_greatest_y }
}

// Returns the way between two points of the border that isn't negative, and is less than a lap.
fn Sheet.forward_way(self, start: Point, end: Point) -> ShortWay {
  (Int(@last_corner(end)) - Int(@last_corner(start))).floor_mod(lap)
}

// Returns the way that an edge along one side takes. It can pass one corner at most.
fn Sheet.way_along_a_side(self, start: Point, end: Point) -> ShortWay {
  forward = @forward_way(start, end)
  if forward == lap - 1 { -1 } else { forward }
}

fn Sheet.shorter_way(self, start: Point, end: Point) -> ShortWay {
  forward = @forward_way(start, end)
  if @detour(start, end, forward, added: -lap) < 0.0 { forward - lap } else { forward }
}

// Returns how much longer a way gets if another is added to it.
fn Sheet.detour(self, start: Point, end: Point, way: ShortWay, added: ShortWay) -> F64 {
  @length_of(start, end, way + added) - @length_of(start, end, way)
}

fn Sheet.length_of(self, start: Point, end: Point, way: Int) -> F64 {
  var length = 0.0, last = start
  for next in @corners_on(start, way) + [end] {
    length += (next - last).max_abs_component()
    last = next
  }

  length
}

// Returns the corners that a way passes, in order.
fn Sheet.corners_on(self, start: Point, way: Int) -> List<Point> {
  claim if @is_usable() {
    every at in result { @is_corner(at) }
  }

  behind = Int(@last_corner(start))
  List.filled_by(way.abs(), i => {
    @place_of(SheetCorner.all[(if way > 0 { behind + 1 + i } else { behind - i }).floor_mod(lap)])
  })
}
