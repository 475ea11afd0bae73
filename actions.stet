// The actions that a marbler can take, as plain values, and the numbers that they may hold.

import vectors { Vec2 }

// A place on the bath, or a distance and a direction. Use any unit, as long as it's the same one.
pub type Point = Vec2<F64>

pub type Action<Ink> = drop(Drop<Ink>) | comb(Comb) | swirl(Swirl)

// A disc of new ink. It pushes all earlier ink outward, and covers none of it.
pub data Drop<Ink> { center: Point, radius: F64, ink: Ink }

// A row of teeth that's drawn across the whole bath. A single tooth is a stylus.
pub data Comb {
  through: Point,  // A point that the middle of the comb passes over.
  pull: Point,     // The stroke's direction, and how far the ink under a tooth is moved.
  reach: F64,      // A tooth's pull fades by a factor of e over this distance.
  teeth: Int = 1,
  spacing: F64 = 0.0,  // From one tooth to the next. A single tooth needs none.
  wave: Wave? = none,  // Without one, the comb runs straight.
}

// Swings a comb from side to side as it's drawn, without turning it. At a distance d along the pull
// from `through`, the row has swung by sway * sin(2 pi * d / wavelength + phase). A positive swing
// is a quarter turn from the pull, from the x axis toward y.
pub data Wave { shape: WaveShape, sway: F64, wavelength: F64, phase: F64 = 0.0 }

// A zigzag joins a smooth wave's crests and troughs with straight lines.
pub type WaveShape = smooth | zigzag

// Returns the stroke that undoes this one, by running back along the same paths.
pub fn Comb.reversed(self) -> Comb {
  // Turning around negates both the distance and the swing, and -sin(phase - x) is sin(x - phase).
  Comb { ..self, pull: -@pull, wave: @wave.map(wave => Wave { ..wave, phase: -wave.phase }) }
}

// A stylus that's drawn around a circle. With no radius, it's a vortex at the center.
pub data Swirl {
  center: Point,
  angle: F64,  // How far the ink on the circle is turned, in radians, from the x axis toward y.
  reach: F64,  // The turn fades by a factor of e over this distance from the circle.
  radius: F64 = 0.0,
}

// Returns the swirl that undoes this one.
pub fn Swirl.reversed(self) -> Swirl { Swirl { ..self, angle: -@angle } }

// The field of an action that holds a number which can't be used.
pub table Field | needs: Str {
  center        | "coordinates from -1e50 to 1e50"
  radius        | "a length from 1e-50 to 1e50, or 0 for a swirl"
  through       | "coordinates from -1e50 to 1e50"
  pull          | "coordinates from -1e50 to 1e50"
  reach         | "a length from 1e-50 to 1e50"
  teeth         | "a count of at least 1"
  spacing       | "a length from 1e-50 to 1e50"
  angle         | "a number from -1e15 to 1e15"
  sway          | "a length from 1e-50 to 1e50, or 0"
  wavelength    | "a length from 1e-50 to 1e50"
  phase         | "a number from -1e15 to 1e15"
}

// Lengths are squared and then divided by each other. Within these limits that can't overflow.
const longest = 1e50
const shortest = 1e-50

// Not far beyond this, floats are too far apart to have a sine.
const widest_angle = 1e15

// Returns the first field that's out of range, or none if the action can be used.
pub fn Action.bad_field(self) -> Field? {
  claim (result is none) == @is_usable()
  claim if result is some(field) { not @is_in_range(field) }

  match self {
    :drop(drop) => {
      if not is_position(drop.center) { return :center }
      if not is_length(drop.radius) { return :radius }
    }
    :comb(comb) => {
      if not is_position(comb.through) { return :through }
      if not is_position(comb.pull) { return :pull }
      if not is_length(comb.reach) { return :reach }
      if comb.teeth < 1 { return :teeth }
      if comb.teeth > 1 and not is_length(comb.spacing) { return :spacing }
      if comb.wave is some(wave) {
        if wave.sway != 0.0 and not is_length(wave.sway) { return :sway }
        if not is_length(wave.wavelength) { return :wavelength }
        if not is_angle(wave.phase) { return :phase }
      }
    }
    :swirl(swirl) => {
      if not is_position(swirl.center) { return :center }
      if not is_angle(swirl.angle) { return :angle }
      if not is_length(swirl.reach) { return :reach }
      if swirl.radius != 0.0 and not is_length(swirl.radius) { return :radius }
    }
  }

  none
}

pub fn is_position(point: Point) -> Bool { point.x.abs() <= longest and point.y.abs() <= longest }

fn is_length(length: F64) -> Bool { shortest <= length <= longest }

fn is_angle(angle: F64) -> Bool { angle.abs() <= widest_angle }

pub spec fn Action.is_usable(self) -> Bool {
  every field: Field { @is_in_range(field) }
}

// The limits as README.md gives them. They're written out again so that a slip above is caught.
pub spec fn Action.is_in_range(self, field: Field) -> Bool {
  match (self, field) {
    (:drop(drop), :center) => coordinates_fit(drop.center)
    (:drop(drop), :radius) => 1e-50 <= drop.radius <= 1e50
    (:comb(comb), :through) => coordinates_fit(comb.through)
    (:comb(comb), :pull) => coordinates_fit(comb.pull)
    (:comb(comb), :reach) => 1e-50 <= comb.reach <= 1e50
    (:comb(comb), :teeth) => comb.teeth >= 1
    (:comb(comb), :spacing) => comb.teeth <= 1 or 1e-50 <= comb.spacing <= 1e50
    (:comb(Comb { wave: some(wave), .. }), :sway) => wave.sway == 0.0 or 1e-50 <= wave.sway <= 1e50
    (:comb(Comb { wave: some(wave), .. }), :wavelength) => 1e-50 <= wave.wavelength <= 1e50
    (:comb(Comb { wave: some(wave), .. }), :phase) => -1e15 <= wave.phase <= 1e15
    (:swirl(swirl), :center) => coordinates_fit(swirl.center)
    (:swirl(swirl), :angle) => -1e15 <= swirl.angle <= 1e15
    (:swirl(swirl), :reach) => 1e-50 <= swirl.reach <= 1e50
    (:swirl(swirl), :radius) => swirl.radius == 0.0 or 1e-50 <= swirl.radius <= 1e50
    else => true  // The action has no such field.
  }
}

pub spec fn coordinates_fit(point: Point) -> Bool {
  -1e50 <= point.x <= 1e50 and -1e50 <= point.y <= 1e50
}
