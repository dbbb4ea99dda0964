// The yo-yo's physics. Only this module can change a yo-yo, and each change says where its energy
// comes from.
import ./units { Energy, Heading, pixel }

pub const string_length = 18 * pixel
pub const max_spin = 30 * pixel

// How far up it can throw its string to a cloud.
pub const reach = 9 * pixel

// With more speed than this, it tumbles out of control.
pub const max_fall = 28 * pixel

// Winding in loose string takes a third of the spin that climbing it would.
const string_per_spin = 3

// A rainbow takes one unit of spin for each this many that it rolls.
const roll_per_spin = 7

// The spin that a scoot or a leap turns into speed.
const scoot_speed = 3 * pixel
pub const leap_speed = 6 * pixel

// A gust blows it no faster than this.
const gust_speed = 8 * pixel

// These are for one tick, in thousandths of a pixel like all lengths and energies.
const gravity = 40
const spin_lost_holding = 60
const slowest_climb = 200
const winding_pace = 750
const carrying_pace = 1100
pub const gust_push = 600

pub type Length = Int where 0 <= it <= string_length
pub type Spin = Int where 0 <= it <= max_spin

pub table State | is_hooked: Bool {
  perched       | true  // wound up, right under its cloud
  unwinding     | true
  holding       | true  // spinning at the string's end
  climbing      | true
  loose         | false
  rolling       | false  // on a rainbow, even if it has stopped
  carried       | false  // by the gust that rescues it
}

pub type Yoyo {
  pub readonly x: Int,
  pub readonly height: Int,
  pub readonly fall: Energy = 0,   // its speed downward
  pub readonly glide: Energy = 0,  // its speed sideways
  pub readonly heading: Heading = :right,
  pub readonly spin: Spin = 0,
  pub readonly wound: Length = string_length,
  pub readonly unwound: Length = 0,
  pub readonly state: State = :perched,
}
  // **One string.** Wound and unwound string always total the same length.
  claim @wound + @unwound == string_length
  claim if @state is :perched { @unwound == 0 }
  claim if @state.is_hooked { @glide == 0 }
  claim if @state is :perched | :holding | :climbing | :carried { @fall == 0 }

pub spec fn motion(yoyo: Yoyo) -> Int { yoyo.fall + yoyo.glide + yoyo.spin }

pub spec fn energy(yoyo: Yoyo) -> Int { yoyo.height + motion(yoyo) }

spec fn string_top(yoyo: Yoyo) -> Int { yoyo.height + yoyo.unwound }

// What every change keeps to, unless a gust makes it: no energy is gained, and spin pays for all of
// any rise.
pub spec fn is_paid_for(before: Yoyo, after: Yoyo) -> Bool {
  energy(after) <= energy(before)
    and after.height - before.height <= max(before.spin - after.spin, 0)
}

pub fn Yoyo.perched_at(x: Int, height: Int) -> Yoyo { Yoyo { x, height } }

// The spin that it needs to wind in all of its string, once that's loose.
pub fn Yoyo.spin_to_wind(self) -> Int { @unwound.ceil_div(string_per_spin) }

pub fn Yoyo.is_tumbling(self) -> Bool { @state is :loose and @fall > max_fall }

pub fn Yoyo.is_stranded(self) -> Bool { @state is :rolling and @glide == 0 and @spin == 0 }

// How far it goes in a tick with this much speed.
fn pace(speed: Energy) -> Int {
  claim result >= 0

  (2 * gravity * speed).isqrt()
}

// Spin beyond what the axle can hold is lost.
fn spun_up(spin: Spin, gain: Energy) -> Spin { min(spin + gain, max_spin) }

// Unwinds, or lets go of the cloud if it's already as low as it can go. On a rainbow it
// brakes, which turns half of the speed back into spin.
pub fn Yoyo.drop(edit self) {
  claim is_paid_for(old self, self)

  match @state {
    :perched | :climbing => @state = :unwinding
    :holding => @let_go()
    :rolling => (@spin, @glide) = (spun_up(@spin, @glide / 2), 0)
    :unwinding | :loose | :carried => {}
  }
}

pub fn Yoyo.let_go(edit self) {
  claim is_paid_for(old self, self)

  if @state.is_hooked { @state = :loose }
}

// Spends spin on going sideways: a scoot along a rainbow, or a leap from a perch. Either one leaves
// the cloud behind. `floor` is the height of whatever is under it.
pub fn Yoyo.push(edit self, heading: Heading, floor: Int) {
  claim is_paid_for(old self, self)

  if @state is :holding | :rolling and @height == floor {
    @state = :rolling
    @speed_up(heading, scoot_speed)
  } else if @state is :perched and @spin >= leap_speed {
    @state = :loose
    @speed_up(heading, leap_speed)
  }
}

// Turning around skids, and wastes half of the speed.
fn Yoyo.speed_up(edit self, heading: Heading, speed: Energy) {
  proved require not @state.is_hooked

  if heading != @heading { (@heading, @glide) = (heading, @glide / 2) }
  spent = min(max(speed - @glide, 0), @spin)
  @spin -= spent
  @glide += spent
}

// Throws the string up to a cloud at this height, and returns whether it took hold.
pub fn Yoyo.hook(edit self, cloud_height: Int) -> Bool {
  claim is_paid_for(old self, self)

  // **Wound up first.** That's all it needs, with a cloud in reach and no other on its string.
  claim result
    == (not (old @state).is_hooked
      and old @wound == string_length
      and 0 <= cloud_height - old @height <= reach)
  claim if result {
    @state.is_hooked and string_top(self) == cloud_height
  } else {
    self == old self
  }

  gap = cloud_height - @height
  if @state.is_hooked or @unwound > 0 or not 0 <= gap <= reach { return false }
  @state = if @state is :carried and gap == 0 { :perched } else { :unwinding }
  @wound -= gap
  @unwound += gap

  // The jerk leaves a third of the speed, and turns another third into spin.
  @fall /= 3
  @spin = spun_up(@spin, @fall + @glide / 3)
  @glide = 0
  true
}

// One tick in a marked gust, which spins it like a pinwheel on the string, and blows it along off
// the string.
pub fn Yoyo.blow(edit self, heading: Heading) {
  claim energy(self) <= energy(old self) + gust_push
  claim @height == old @height and @unwound == old @unwound and @state == old @state

  if @state.is_hooked {
    @spin = spun_up(@spin, gust_push / 2)
  } else if heading != @heading and @glide > 0 {
    @glide = max(@glide - gust_push, 0)
  } else if @glide < gust_speed {
    (@heading, @glide) = (heading, min(@glide + gust_push, gust_speed))
  }
}

// A bird knocks it off its cloud, and stops its spin.
pub fn Yoyo.knock(edit self) {
  claim is_paid_for(old self, self)

  @let_go()
  @spin = 0
}

// Hands it to the rescuing gust, which takes all of its motion.
pub fn Yoyo.give_up(edit self) {
  claim is_paid_for(old self, self) and motion(self) == 0

  (@state, @fall, @glide, @spin) = (:carried, 0, 0, 0)
}

// One tick in the rescuing gust, which also winds the string.
pub fn Yoyo.carry_toward(edit self, x: Int, height: Int) {
  require @state is :carried

  @x += (x - @x).clamp(-carrying_pace, carrying_pace)
  @height += (height - @height).clamp(-carrying_pace, carrying_pace)
  length = min(winding_pace, @unwound)
  @wound += length
  @unwound -= length
}

// Starts a climb, from the string's end or from partway down.
pub fn Yoyo.tug(edit self) {
  claim is_paid_for(old self, self)

  if @state is :unwinding | :holding { @stop_on_string(:climbing) }
}

// The jerk of the string turns half of the speed into spin, and wastes the rest.
fn Yoyo.stop_on_string(edit self, next: State) {
  proved require @state.is_hooked and next is :holding | :climbing

  @spin = spun_up(@spin, @fall / 2)
  @fall = 0
  @state = next
}

// Moves it on by one tick. `floor` is the height of whatever is under it.
pub fn Yoyo.advance(edit self, floor: Int) {
  require floor <= @height
  claim @height >= floor
  claim is_paid_for(old self, self)

  claim @state.is_hooked == (old @state).is_hooked

  // Only a drop adds to its speed downward.
  claim @fall == 0 or @fall <= old @fall + (old @height - @height)

  // It rolls only on a floor, and slows down little by little, so even a gust can't stop it dead.
  claim if @state is :rolling { old @height == floor }
  claim if @state is :rolling and @spin == 0 and @glide <= gust_push {
    motion(old self) < 2 * pixel
  }

  // The fastest climb is a pixel a tick at most.
  claim @height <= old @height + pixel

  // The string doesn't stretch or slip.
  claim if @state.is_hooked { string_top(self) == string_top(old self) and @x == old @x }

  match @state {
    :perched | :carried => {}
    :unwinding => @unwind(floor)
    :holding => @spin = max(@spin - spin_lost_holding, 0)
    :climbing => @climb()
    :loose | :rolling => {
      @wind_in()
      if @height > floor { @fall_toward(floor) } else { @roll() }
      @x += @heading.sign * pace(@glide)
    }
  }
}

// A third of each drop becomes speed, and the rest becomes spin.
fn Yoyo.unwind(edit self, floor: Int) {
  proved require @state is :unwinding and floor <= @height
  claim @spin >= min(old @spin + (old @height - @height) * 2 / 3, max_spin)
  claim if old @wound > 0 and old @height > floor { @height < old @height }

  drop = min(pace(@fall) + gravity, min(@wound, @height - floor))
  @height -= drop
  @wound -= drop
  @unwound += drop
  @fall += drop / 3
  @spin = spun_up(@spin, drop - drop / 3)
  if @wound == 0 or @height == floor { @stop_on_string(:holding) }
}

// The axle rolls up the string, so the spin sets the pace as well as paying for the height.
fn Yoyo.climb(edit self) {
  proved require @state is :climbing
  claim @height - old @height == old @spin - @spin
  claim if old @spin > 0 and old @unwound > 0 { @height > old @height }

  rise = min(slowest_climb + pace(@spin) / 2, min(@spin, @unwound))
  @height += rise
  @spin -= rise
  @wound += rise
  @unwound -= rise
  if @unwound == 0 { @state = :perched } else if @spin == 0 { @state = :unwinding }
}

fn Yoyo.wind_in(edit self) {
  proved require not @state.is_hooked

  // Winding isn't free, or a yo-yo with no spin could hook on.
  claim @wound - old @wound <= (old @spin - @spin) * 3

  length = min(winding_pace, min(@unwound, @spin * string_per_spin))
  @spin -= length.ceil_div(string_per_spin)
  @wound += length
  @unwound -= length
}

fn Yoyo.fall_toward(edit self, floor: Int) {
  proved require not @state.is_hooked and floor < @height
  claim @fall - old @fall == old @height - @height > 0

  drop = min(pace(@fall) + gravity / 2, @height - floor)
  @state = :loose
  @height -= drop
  @fall += drop
}

// Landing turns half of the fall into spin. The spin then keeps it rolling, and after that it
// coasts to a stop.
fn Yoyo.roll(edit self) {
  proved require not @state.is_hooked

  (@state, @spin, @fall) = (:rolling, spun_up(@spin, @fall / 2), 0)
  friction = if @glide == 0 { spin_lost_holding } else { pace(@glide).ceil_div(roll_per_spin) }
  @glide = max(@glide - max(friction - @spin, 0), 0)
  @spin = max(@spin - friction, 0)
}
