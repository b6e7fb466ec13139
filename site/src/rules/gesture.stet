// What a press on the glass comes to. The rule is the same for a mouse, a pen and a finger.
import ./board { Place }

// A click may wander this many pixels from where it began.
pub const click_slack = 12.0

// This is in the page's pixels, from the top left of the browser's window.
pub data PixelPoint { x: F64, y: F64 }

pub fn PixelPoint.distance_to(self, other: PixelPoint) -> F64 { (other.x - @x).hypot(other.y - @y) }

// How a press began: the place that it chooses if it's a click, and the one whose pane it lifts if
// it's a drag. `zoom` is how many pixels of the screen there are to one of the page.
pub data Press { pointer: Int, start: PixelPoint, zoom: F64 = 1.0, chooses: Place?, lifts: Place? }

// A browser rounds its positions, so a wander of just the slack can measure a hair more.
fn Press.is_far_from(self, point: PixelPoint) -> Bool {
  @start.distance_to(point) * @zoom > click_slack + 0.001
}

pub type Gesture = click(Place) | drag(Place) | nothing

// The press that's under way, if any. `trail` is every point that it has been to.
pub type Hand {
  press: Press? = none,
  has_strayed: Bool = false,
  trail: ProofOnly<List<PixelPoint>> = proof_only([]),
}
  claim if @press is some(press) { @has_strayed == not stays_near(press, @trail) }

spec fn stays_near(press: Press, points: [PixelPoint]) -> Bool {
  every point in points { not press.is_far_from(point) }
}

pub fn Hand.new() -> Hand { Hand {} }

pub fn Hand.is_pressing(self) -> Bool { @press is not none }

pub fn Hand.is_following(self, pointer: Int) -> Bool { @press?.pointer == pointer }

// The place whose pane is in the air.
pub fn Hand.carried(self) -> Place? {
  claim result
    == if @press is some(press) and not stays_near(press, @trail) { press.lifts } else { none }

  if @has_strayed { (try @press).lifts } else { none }
}

// Any press that was under way comes to nothing.
pub fn Hand.begin(edit self, press: Press) {
  claim identical(@press, some(press)) and @trail.is_empty()

  self = Hand { press }
}

pub fn Hand.follow(edit self, pointer: Int, to: PixelPoint) {
  claim identical(@press, old @press)
  claim identical(@trail, if @is_following(pointer) { old @trail + [to] } else { old @trail })

  if @press is some(press) and press.pointer == pointer {
    @has_strayed = @has_strayed or press.is_far_from(to)
    @trail = proof_only(@trail + [to])
  }
}

pub fn Hand.release(edit self, pointer: Int, at: PixelPoint) -> Gesture {
  // Where a press ends has no say in which place it's about.
  claim if old @press is some(press) and press.pointer == pointer {
    every place: Place {
      (result == :click(place)) == (stays_near(press, old @trail + [at]) and press.chooses == place)
        and (result == :drag(place))
          == (not stays_near(press, old @trail + [at]) and press.lifts == place)
    }
  }

  // A press counts once, and no other pointer can finish it.
  claim if old @is_following(pointer) {
    not @is_pressing()
  } else {
    result == :nothing and identical(self, old self)
  }

  if not @is_following(pointer) { return :nothing }
  @follow(pointer, at)
  press = @press.take() else return :nothing
  if @has_strayed { return :drag(press.lifts else return :nothing) }
  :click(press.chooses else return :nothing)
}

pub fn Hand.cancel(edit self) {
  claim not @is_pressing()

  @press = none
}
