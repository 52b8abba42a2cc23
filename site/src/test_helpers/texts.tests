// Tracks as Text writes them. Tests put a slash where the text has a new line.

pub fn lines(text: Str) -> Text { text.replace(" / ", "\n") }

pub fn with_slashes(text: Str) -> Text { text.replace("\n", " / ") }

pub fn zeros(count: Int) -> Text { "0".repeat(count) }

pub fn ones(count: Int) -> Text { "1".repeat(count) }

// It has runs of 3 and 1, in 13 boxes.
pub const my_track = "1101100000000"

// One ring as it opens.
pub const one_ring = "layout: One ring / thrown: none / lap: 0 / 000011111100001111100000000000001100000010000000000000000000"
pub const two_wheels = "layout: 12 13 / thrown: 1 / lap: 0 / 1110000000001100000100000"

// One wheel, with a ball that set out from box 0 at lap 0, or with none.
pub data Track { size: Int, lap: Int = 0, has_ball: Bool = true }

pub fn Track.text(self) -> Text {
  line = List.filled_by(@size, at => if @has_ball and at == @lap % @size { "1" } else { "0" })
  "layout: {@size} / thrown: none / lap: {@lap} / {line.join("")}"
}

pub fn link_to(track: Track) -> Text { "/#{track.text().replace(" ", "")}" }
