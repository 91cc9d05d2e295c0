// What a hint offers. Any search may propose a layout, and only one that keeps the rules gets here.
import ./board { Board, is_wired_alike }
import ./flips
import ./names
import ./panel { Pose }
import ./tangles

pub type Offer {
  pub readonly before: Board,
  pub readonly after: Board,
  pub readonly tangles_left: Size,
}
  claim is_wired_alike(@after, @before)
  claim @tangles_left == tangles.find(@after).size
  claim is_helpful(@before, @after)

pub spec fn is_helpful(before: Board, after: Board) -> Bool {
  tangles.find(after).size < tangles.find(before).size
    and flips.needed(after).size <= flips.needed(before).size
    and every i in 0..after.panels.size {
      every j in 0..after.panels.size { not is_slid_onto(i, j, before, after) }
    }
}

fn is_slid(panel: Size, before: Board, after: Board) -> Bool {
  before.panels[panel].pose.center() != after.panels[panel].pose.center()
}

// Two panels that the player has left overlapping may be carried along together, as in a cluster.
fn is_slid_onto(panel: Size, other: Size, before: Board, after: Board) -> Bool {
  panel != other
    and is_slid(panel, before, after)
    and after.panels[panel].overlaps(after.panels[other])
    and not (is_slid(other, before, after) and before.panels[panel].overlaps(before.panels[other]))
}

// This is none if the layout breaks one of the rules for an offer.
pub fn Offer.check(before: Board, poses: [Pose]) -> Offer? {
  require poses.size == before.panels.size
  claim if result is some(offer) { offer.before == before and offer.after.poses() == poses }

  after = before.arranged(poses)
  tangles_left = tangles.find(after).size
  if tangles_left >= tangles.find(before).size { return none }
  for i in 0..poses.size {
    if after.numbers().any(j => is_slid_onto(i, j, before, after)) { return none }
  }

  if flips.needed(after).size > flips.needed(before).size { return none }
  Offer { before, after, tangles_left }
}

pub fn Offer.moved(self) -> List<Size> {
  claim every i, panel in @before.panels { result.has(i) == (@after.panels[i].pose != panel.pose) }

  @before.numbers().filter(i => @after.panels[i].pose != @before.panels[i].pose)
}

pub fn Offer.slid(self) -> List<Size> { @moved().filter(panel => is_slid(panel, @before, @after)) }

pub fn Offer.flipped(self) -> List<Size> {
  claim every i, panel in @before.panels {
    result.has(i) == (@after.panels[i].pose.is_flipped != panel.pose.is_flipped)
  }

  @before.numbers()
    .filter(i => @after.panels[i].pose.is_flipped != @before.panels[i].pose.is_flipped)
}

pub fn Offer.sentence(self) -> Text {
  (moved, flipped) = (@moved(), @flipped())
  verb = if @slid().is_empty() { "Turn" } else { "Move" }
  flipping = if flipped.is_empty() {
    "with no flip"
  } else {
    "flipping {names.panel_list(flipped)}"
  }

  left = @tangles_left.with_noun("tangle", "tangles")
  "{verb} {names.panel_list(moved)} as outlined, {flipping}, to leave {left}."
}
