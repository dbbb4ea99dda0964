// The yo-yo's physics. Only this module can change a yo-yo, and each change says where its energy
// comes from.
import ./units { Energy, pixel }

pub const string_length = 18 * pixel
pub const max_spin = 30 * pixel

// These are for one tick.
const gravity = 40
const spin_lost_holding = 60
const slowest_climb = 200

pub type Length = Int where 0 <= it <= string_length
pub type Spin = Int where 0 <= it <= max_spin

pub type State =
  | perched  // wound up, right under its cloud
  | unwinding
  | holding  // spinning at the string's end
  | climbing

pub type Yoyo {
  pub readonly x: Int,
  pub readonly height: Int,
  pub readonly fall: Energy = 0,  // its speed downward
  pub readonly spin: Spin = 0,
  pub readonly wound: Length = string_length,
  pub readonly unwound: Length = 0,
  pub readonly state: State = :perched,
}
  // **One string.** Wound and unwound string always total the same length.
  claim @wound + @unwound == string_length
  claim if @state is :perched { @unwound == 0 }

pub spec fn energy(yoyo: Yoyo) -> Int { yoyo.height + yoyo.fall + yoyo.spin }

// What every change keeps to, unless a gust makes it: no energy is gained, and spin pays for all of
// any rise.
pub spec fn is_paid_for(before: Yoyo, after: Yoyo) -> Bool {
  energy(after) <= energy(before)
    and after.height - before.height <= max(before.spin - after.spin, 0)
}

pub fn Yoyo.perched_at(x: Int, height: Int) -> Yoyo { Yoyo { x, height } }

// The height of the string's far end.
pub fn Yoyo.string_top(self) -> Int { @height + @unwound }

// How far it goes in a tick with this much speed.
fn pace(speed: Energy) -> Int {
  claim result >= 0

  (2 * gravity * speed).isqrt()
}

// Spin beyond what the axle can hold is lost.
fn spun_up(spin: Spin, gain: Energy) -> Spin { min(spin + gain, max_spin) }

pub fn Yoyo.drop(edit self) {
  claim is_paid_for(old self, self)

  if @state is :perched | :climbing { @state = :unwinding }
}

// Starts a climb, from the string's end or from partway down.
pub fn Yoyo.tug(edit self) {
  claim is_paid_for(old self, self)

  if @state is :unwinding | :holding { @stop_on_string(:climbing) }
}

// The jerk of the string turns half of the speed into spin, and wastes the rest.
fn Yoyo.stop_on_string(edit self, next: State) {
  proved require next is :holding | :climbing

  @spin = spun_up(@spin, @fall / 2)
  @fall = 0
  @state = next
}

// Moves it on by one tick.
pub fn Yoyo.advance(edit self) {
  claim is_paid_for(old self, self)

  // The string doesn't stretch or slip.
  claim @string_top() == (old self).string_top() and @x == old @x

  match @state {
    :perched => {}
    :unwinding => @unwind()
    :holding => @spin = max(@spin - spin_lost_holding, 0)
    :climbing => @climb()
  }
}

// A third of each drop becomes speed, and the rest becomes spin.
fn Yoyo.unwind(edit self) {
  proved require @state is :unwinding
  claim @spin >= min(old @spin + (old @height - @height) * 2 / 3, max_spin)
  claim if old @wound > 0 { @height < old @height }

  drop = min(pace(@fall) + gravity, @wound)
  @height -= drop
  @wound -= drop
  @unwound += drop
  @fall += drop / 3
  @spin = spun_up(@spin, drop - drop / 3)
  if @wound == 0 { @stop_on_string(:holding) }
}

// The axle rolls up the string, so the spin sets the pace as well as paying for the height.
fn Yoyo.climb(edit self) {
  proved require @state is :climbing
  claim @height - old @height == old @spin - @spin
  claim if old @spin > 0 and old @unwound > 0 { @height > old @height }

  rise = min(slowest_climb + pace(@spin) / 2, min(@spin, @unwound))
  @height += rise
  @spin -= rise
  @wound += rise
  @unwound -= rise
  if @unwound == 0 { @state = :perched } else if @spin == 0 { @state = :unwinding }
}
