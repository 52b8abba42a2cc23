// Replacing the whole world, with a layout that's chosen or a text.
part of session

pub fn open(chosen: Scene) {
  claim has_noted(@steps, old @steps, old @world, @world)

  @requests = []
  highlight.clear()
  before = @world.snapshot()
  @world.open(chosen)
  note_step(before)
  if not @is_playing { @playback = :stopping(0) }
}

pub fn load(text: Str) {
  claim fails == (notation.parse(text) fails)
  claim if fails {
    identical(@world, old @world) and identical(@steps, old @steps)
  }

  claim if fails {
    @playback == old @playback
      and @requests == old @requests
      and tab_storage.looking == old tab_storage.looking
  }

  claim if notation.parse(text) returns wanted { shows_afresh(@world, @playback, wanted) }

  loaded = notation.parse(text)
  come_to_rest()
  change_to(loaded)
}

fn change_to(wanted: Snapshot) {
  proved require wanted.laps <= most_laps
  claim shows_afresh(@world, @playback, wanted)
  claim has_noted(@steps, old @steps, old @world, @world)
  claim if shows(old @world, wanted) { identical(@steps, old @steps) }

  // The same world may list its rings in another order, and that's no change.
  before = @world.snapshot()
  is_same = before.scene == wanted.scene
    and before.laps == wanted.laps
    and before.yard.in_order() == wanted.yard.in_order()
  go_to(if is_same { before } else { wanted })
  note_step(before)
}

spec fn shows(world: World, snapshot: Snapshot) -> Bool {
  world.scene == snapshot.scene
    and count_of(world) == snapshot.laps
    and world.yard.in_order() == snapshot.yard.in_order()
}

// It's paused there, and the bands have no past.
spec fn shows_afresh(world: World, playback: Playback, snapshot: Snapshot) -> Bool {
  shows(world, snapshot)
    and world.phase == 0
    and playback == :stopping(world.laps)
    and world.history.laps.size == 1
}
