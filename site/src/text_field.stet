// The field in Text, which keeps a person's typing until it's loaded or dropped.

// `world_text` is the world's own text, as of when Text was last opened.
pub type TextField { pub text: Text = "", world_text: Text = "", opened_with_typing: Bool = false }

pub fn TextField.new() -> TextField { TextField {} }

// A field that has just the world's own text has none, however it came by it.
fn TextField.has_unloaded_typing(self) -> Bool { @text != @world_text }

// Text is being opened, and the world now has this text.
pub fn TextField.open(edit self, world_text: Str) {
  if not @has_unloaded_typing() { @text = world_text }
  @world_text = world_text
  @opened_with_typing = @has_unloaded_typing()
}

// Whether its typing was begun on an earlier visit to Text, and so could be taken for the world.
pub fn TextField.has_earlier_typing(self) -> Bool { @opened_with_typing and @has_unloaded_typing() }

pub fn TextField.drop_typing(edit self) { @text = @world_text }
