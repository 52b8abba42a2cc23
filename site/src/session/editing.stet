// A person's edits, which are made only between laps.
part of session

// `drag` is the number of the press or drag of the brush that asked for it.
data Request { change: Edit, drag: Int? }

// Edits wait here until the lap that's under way has ended.
var requests: List<Request> = []

pub fn request(change: Edit, drag: Int? = none) { @requests.push(Request { change, drag }) }

fn make_edits() {
  claim if old @requests.is_empty() {
    identical(@world.yard, old @world.yard)
      and identical(@steps, old @steps)
      and tab_storage.looking == old tab_storage.looking
  }

  for asked in @requests.take() { make_edit(asked) }
}

fn make_edit(asked: Request) {
  // A drag's later edits are part of the step that its first one began.
  claim if asked.drag is not none and asked.drag == old @steps.drag {
    @steps.done == old @steps.done
  } else {
    has_noted(@steps, old @steps, old @world, @world)
  }

  before = @world.snapshot()
  _ = @world.make(asked.change) catch refusal { notice.show(edits.explain(refusal)) }
  note_step(before, drag: asked.drag)
}

// Ends the lap at once, if an edit is waiting for it.
fn make_edits_now() {
  if @requests.is_empty() { return }
  @world.hurry(1)
  make_edits()
}
