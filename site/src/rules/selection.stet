// Which piece is picked, and which one a roll of the wheel is turning.
import ./moves { Piece }
import ./screen { Pixel }

// A roll goes on, however long it pauses, until the mouse is farther than this from where it began.
const roll_slack_pixels = 8.0

// A roll that began away from the pieces has none, and scrolls the page.
data Roll { from: Pixel, piece: Piece? }

fn Roll.reaches(self, pixel: Pixel) -> Bool { @from.distance_to(pixel) <= roll_slack_pixels }

pub type Selection { pub readonly piece: Piece?, roll: Roll? = none }
  // A roll never outlasts the picking of its piece.
  claim if @roll?.piece is some(rolled) { @piece == rolled }

pub fn Selection.new(take piece: Piece?) -> Selection { Selection { piece } }

pub fn Selection.pick(edit self, take piece: Piece?) {
  claim @piece == piece

  if @roll?.piece != piece { @roll = none }
  @piece = piece
}

// The mouse has moved to this pixel of the screen.
pub fn Selection.follow(edit self, pixel: Pixel) {
  if @roll is some(roll) and not roll.reaches(pixel) { @roll = none }
}

// Gives the piece that one notch turns, and picks it. Only a roll's first goes by what's `under`
// it.
pub fn Selection.notch(edit self, pixel: Pixel, under: Piece?) -> Piece? {
  claim if result is none { @piece == old @piece } else { @piece == result }

  @follow(pixel)
  if @roll is some(roll) { return roll.piece }
  if under is not none { @piece = under }
  @roll = Roll { from: pixel, piece: under }
  under
}

// Nothing calls this. It's here for its claim, that a whole roll turns just what it began on,
// whatever comes under the mouse. It gives the piece that each later notch turns.
fn keeps_to_its_piece(picked: Piece?, first: Roll, later: [(Pixel, Piece?)]) -> List<Piece?> {
  proved require every step in later { first.reaches(step.0) }
  claim every piece in result { piece == first.piece }

  var selection = Selection(picked), turned = List<Piece?>()
  _ = selection.notch(first.from, first.piece)
  for (pixel, under) in later {
    invariant identical(selection.roll, some(first))
    invariant every piece in turned { piece == first.piece }

    selection.follow(pixel)
    turned.push(selection.notch(pixel, under))
  }

  turned
}
