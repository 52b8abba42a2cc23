// The world that's on the page. Only this module can change it, through the four parts that are in
// session/.
import shading { Vec2 }
import ./edits { Edit }
import ./highlight
import ./notation
import ./notice
import ./scenes { Scene }
import ./signaller { Signaller }
import ./steps { Steps }
import ./switches
import ./tab_storage
import ./world { Snapshot, World, most_laps }

part session/clock, session/editing, session/loading, session/undoing

pub var world = if tab_storage.opening is some(kept) {
  World.at(kept.snapshot)
} else {
  World(:junction)
}

// The world changes at every frame, so views read these, which seldom do.
pub live scene = @world.scene
pub live layout = @world.layout
pub live yard = @world.yard
pub live has_signaller = @world.signaller is not none
pub live laps = @world.counted_laps()
pub live can_straighten = not switches.thrown_in(@yard, @layout).is_empty()

pub fn fit_to(stage_size: Vec2) { @world.fit_to(stage_size) }

pub fn toggle_signaller() {
  @world.signaller = if @has_signaller { none } else { Signaller(Random.below(1_000_000)) }
}
