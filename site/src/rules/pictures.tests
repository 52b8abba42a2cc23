// Tests write a ring as a picture, with an o for a ball and a dot for an empty box.

pub fn boxes_of(picture: Str) -> List<Bool> { picture.bytes.map(byte => byte == 'o') }

pub fn picture_of(boxes: [Bool]) -> Text {
  var picture = ""
  for has_ball in boxes {
    picture.add(if has_ball { "o" } else { "." })
  }

  picture
}

// Every way to fill a ring of this size so that it's under half full.
pub fn every_ring(size: Int) -> List<List<Bool>> {
  List
    .filled_by(1 << size, bits => List.filled_by(size, at => ((bits >> at) & 1) == 1))
    .filter(boxes => 2 * boxes.count(has_ball => has_ball) < size)
}
