// Throws a switch every so often, for someone who'd rather watch. It waits for one that's clear, so
// it moves runs from ring to ring and never breaks one up.
import random { Rng }
import ./layout { Layout }
import ./rules/yard { Yard, has_same_runs }
import ./switches

const laps_between_throws = 8

pub type Signaller { dice: Rng, laps_to_wait: Int = 0 }

pub fn Signaller.new(seed: Int) -> Signaller { Signaller { dice: random.new(seed) } }

// Called between laps. Returns whether it threw a switch.
pub fn Signaller.work(edit self, edit yard: Yard, layout: Layout) -> ignorable Bool {
  claim if result { yard.rings.size != old yard.rings.size } else { identical(yard, old yard) }
  claim has_same_runs(yard.rings, old yard.rings)

  @laps_to_wait -= 1
  if @laps_to_wait > 0 { return false }
  switch = @dice.choice(layout.switches.filter(switch => switches.is_clear(yard, switch)))
    else return false

  // A refusal changes nothing, so it just tries again after the next lap.
  switches.throw(edit yard, switch) catch _ { return false }
  @laps_to_wait = laps_between_throws
  true
}
