// The dial, and the temperature of the pot, which follows it.
import ./time

// All temperatures are in °C.
pub const lowest = 20
pub const highest = 60
pub const usual = 32
const coolest_to_knit = 25
const hottest_to_grip = 40
const scalding = 50

pub type Degrees = Int where lowest <= it <= highest

// The temperature moves in steps, two to a tick as it warms and one as it cools.
const steps_per_degree = 2 * time.ticks_per_second

// By how many degrees this is too hot for the web to keep its grip on the fat.
pub fn overheat(degrees: Degrees) -> Int { max(degrees - hottest_to_grip, 0) }

pub type Trend = warming | holding | cooling

// `hottest` is the highest that `degrees` has been.
pub type Heat {
  pub readonly dial: Degrees = usual,
  pub readonly steps: Int = usual * steps_per_degree,
  pub readonly hottest: Degrees = usual,
}
  // The pot stays from 20 to 60.
  claim 20 * 120 <= @steps <= 60 * 120
  claim @steps / 120 <= @hottest

pub fn Heat.new() -> Heat { Heat {} }

// The figure that the notebook shows, and that every rule goes by.
pub fn Heat.degrees(self) -> Degrees {
  claim result * 120 <= @steps < (result + 1) * 120

  @steps / steps_per_degree
}

pub fn Heat.is_too_cool_to_knit(self) -> Bool { @degrees() < coolest_to_knit }
pub fn Heat.kills_rennet(self) -> Bool { @degrees() >= scalding }

// How many times as fast specks turn sticky as they do at 32.
pub fn Heat.rennet_pace(self) -> F32 { (F32(@degrees()) / usual).powi(4) }

// How hard cut curd is cooked, from 0 at 32 or less to 1 at the highest heat.
pub fn Heat.cooking(self) -> F32 {
  claim 0 <= result <= 1 and (result > 0) == (@degrees() > 32)

  F32(max(@degrees() - usual, 0)) / (highest - usual)
}

pub fn Heat.trend(self) -> Trend {
  wanted = @dial * steps_per_degree
  if @steps < wanted { :warming } else if @steps > wanted { :cooling } else { :holding }
}

pub fn Heat.turn_dial(edit self, to: Degrees) { @dial = to }

// One tick after `before`, the pot has warmed by a sixtieth of a degree or cooled by half that,
// unless it has come to the dial.
pub spec fn Heat.follows(self, before: Heat) -> Bool {
  @dial == before.dial
    and @steps - before.steps == max(-1, min(before.dial * 120 - before.steps, 2))
    and @hottest == max(before.hottest, @degrees())
}

pub fn Heat.step(edit self) {
  claim @follows(old self)

  // It never moves away from the dial, or past it.
  claim min(old @steps, @dial * 120) <= @steps <= max(old @steps, @dial * 120)

  match @trend() {
    :warming => @steps = min(@steps + 2, @dial * steps_per_degree)
    :cooling => @steps -= 1
    :holding => {}
  }

  @hottest = max(@hottest, @steps / steps_per_degree)
}
