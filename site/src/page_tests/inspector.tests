// Reads the drawing back from the page, and judges it without any of the game's own geometry.
import test_tabs { BrowserTab, css, wait }

pub type Xy = (F64, F64)

pub fn read_points(tab: BrowserTab, selector: Str) -> List<Xy> {
  text = tab.attribute(css(selector), "points") else panic("{selector} has no points")
  text.split(' ').list().map(pair => {
    (x, some(y)) = pair.cut(',') else panic("bad points")
    (x.to_float() else panic("bad x"), y.to_float() else panic("bad y"))
  })
}

pub fn corners(tab: BrowserTab, letter: Str) -> List<Xy> {
  read_points(tab, "[data-panel={letter}] .rim")
}

// Every panel's corners, from A on, however the panels are stacked.
pub fn outlines(tab: BrowserTab) -> List<List<Xy>> {
  tab.texts(css(".panel .letter")).sorted().map(letter => corners(tab, letter))
}

// Where the offer's outlines say that every panel would be, from A on.
pub fn offered_outlines(tab: BrowserTab) -> List<List<Xy>> {
  offered = tab.texts(css(".offer text"))
  tab.texts(css(".panel .letter")).sorted().map(letter => {
    if not offered.has(letter) { return corners(tab, letter) }
    read_points(tab, "[data-outline={letter}] polygon")
  })
}

pub fn offer(tab: BrowserTab) -> Text { tab.texts(css("#offer")).join("") }

pub fn advice(tab: BrowserTab) -> Text { tab.texts(css("#advice")).join("") }

pub fn center(tab: BrowserTab, letter: Str) -> Xy {
  label = css("[data-panel={letter}] .letter")
  number =
    ["x", "y"].map(name => (tab.attribute(label, name) else "").to_float() else panic("no {name}"))
  (number[0], number[1])
}

pub fn shows_back(tab: BrowserTab, letter: Str) -> Bool {
  tab.count(css("[data-panel={letter}].back")) == 1
}

pub fn cords(tab: BrowserTab) -> List<List<Xy>> {
  List.filled_by(tab.count(css(".cord")), i => read_points(tab, "[data-cord=\"{i}\"] .cloth"))
}

// Solves for how far along the line from a to b it meets the line through c and d.
fn part_along(a: Xy, b: Xy, c: Xy, d: Xy) -> F64 {
  determinant = (b.0 - a.0) * (d.1 - c.1) - (b.1 - a.1) * (d.0 - c.0)
  ((c.0 - a.0) * (d.1 - c.1) - (c.1 - a.1) * (d.0 - c.0)) / determinant
}

// The very ends of the first line don't count.
fn do_cross(a: Xy, b: Xy, c: Xy, d: Xy) -> Bool {
  1e-9 < part_along(a, b, c, d) < 1.0 - 1e-9 and 0.0 <= part_along(c, d, a, b) <= 1.0
}

fn edges_crossed(from: Xy, to: Xy, outline: [Xy]) -> Int {
  List
    .filled_by(outline.size, i => i)
    .count(i => do_cross(from, to, outline[i], outline[(i + 1) % outline.size]))
}

// A cord that crosses no edge may lie wholly on the panel. A ray from its middle then crosses one.
fn crosses_outline(cord: [Xy], outline: [Xy]) -> Bool {
  middle = ((cord[0].0 + cord[1].0) / 2.0, (cord[0].1 + cord[1].1) / 2.0)
  edges_crossed(cord[0], cord[1], outline) > 0
    or edges_crossed(middle, (9000.0, 9000.1), outline) == 1
}

// Every figure on the page has to agree with what an onlooker would count in the drawing.
pub fn expect_honest_figures(tab: BrowserTab) {
  lines = cords(tab)
  panels = outlines(tab)
  var crossings = 0, overruns = 0, clear = 0
  for i, line in lines {
    crossed = lines.count(other => other != line and do_cross(line[0], line[1], other[0], other[1]))
    overrun = panels.count(outline => crosses_outline(line, outline))
    (crossings, overruns) = (crossings + crossed, overruns + overrun)
    is_clear = crossed + overrun == 0
    if is_clear { clear += 1 }
    expect (tab.count(css("[data-cord=\"{i}\"].clear")) == 1) == is_clear
    expect (tab.count(css("#call-{i} .clear")) == 1) == is_clear
  }

  crossings /= 2
  expect tab.texts(css("#tangle-count")) == [(crossings + overruns).with_noun("tangle", "tangles")]
  expect tab.texts(css(".meter li"))
    == [crossings.with_noun("crossing", "crossings"), "{overruns} across a panel"]
  expect tab.texts(css("#clear-count")) == ["{clear} of {lines.size} clear"]
  expect tab.count(css(".crossing")) == crossings and tab.count(css(".overrun")) == overruns
}

pub const board = "#board"

// A pixel is about three of the board's units.
pub fn is_close(a: Xy, b: Xy) -> Bool { (a.0 - b.0).hypot(a.1 - b.1) < 7.0 }

// The direction of a panel's first corner, in degrees.
pub fn heading(tab: BrowserTab, letter: Str) -> F64 {
  (middle, corner) = (center(tab, letter), corners(tab, letter)[0])
  (corner.1 - middle.1).atan2(corner.0 - middle.0).to_degrees()
}

pub fn has_turned(tab: BrowserTab, letter: Str, from: F64, by: F64) -> Bool {
  (heading(tab, letter) - from - by + 180.0).floor_mod(360.0).is_near(180.0, 2.0)
}

pub fn effort(tab: BrowserTab) -> Text { tab.texts(css("#effort")).join("") }

pub fn tangle_count(tab: BrowserTab) -> Int {
  tab.texts(css("#tangle-count strong"))[0].to_int() else panic("the count isn't a number")
}

// Where each pair of drawn cords crosses, in the order that the page marks them.
pub fn crossing_spots(tab: BrowserTab) -> List<Xy> {
  lines = cords(tab)
  var spots = List<Xy>()
  for i, line in lines {
    for other in lines[..i] {
      (a, b, c, d) = (line[0], line[1], other[0], other[1])
      if not do_cross(a, b, c, d) { continue }
      part = part_along(a, b, c, d)
      spots.push((a.0 + (b.0 - a.0) * part, a.1 + (b.1 - a.1) * part))
    }
  }

  spots
}

// The middle of each match as it's laid out, in the board's units.
pub fn middles(tab: BrowserTab, selector: Str) -> List<Xy> {
  frame = tab.bounding_box(css(board))
  scale = 2000.0 / frame.width
  tab.bounding_boxes(css(selector)).map(
    box => (
      (box.x + box.width / 2.0 - frame.x) * scale,
      (box.y + box.height / 2.0 - frame.y) * scale,
    )
  )
}

// Each cord's two sockets, such as "B1-D1", going by which sides' middles its ends are drawn at.
pub fn wiring(tab: BrowserTab) -> Text {
  var sockets = List<(Xy, Text)>()
  for letter in tab.texts(css(".panel .letter")) {
    outline = corners(tab, letter)
    for side, (x, y) in outline {
      next = outline[(side + 1) % outline.size]
      sockets.push((((x + next.0) / 2.0, (y + next.1) / 2.0), "{letter}{side + 1}"))
    }
  }

  cords(tab)
    .map(ends => ends.flat_map(end => sockets.filter(it => it.0 == end).map(it => it.1)).join("-"))
    .join(" ")
}

pub fn has_ring(tab: BrowserTab) -> Bool { tab.count(css(".ring")) > 0 }

pub fn is_picked(tab: BrowserTab, letter: Str) -> Bool {
  (x, y) = center(tab, letter)
  tab.count(css(".ring[transform^=\"translate({x.to_fixed(0)} {y.to_fixed(0)})\"]")) == 1
}

// Where the panels are drawn, once they've stopped gliding.
pub fn layout(tab: BrowserTab) -> List<List<Xy>> {
  wait(1s)
  outlines(tab)
}

pub fn score(tab: BrowserTab) -> Text { "{tangle_count(tab)} tangles, {effort(tab)}" }

pub fn has_best(tab: BrowserTab) -> Bool { tab.count(css("#best")) == 1 }

pub fn has_offer(tab: BrowserTab) -> Bool {
  is_shown = tab.count(css("#offer")) == 1
  expect tab.count(css(".offer")) == Int(is_shown)
  expect tab.texts(css(".tool-hint")) == [if is_shown { "Take hint" } else { "Hint" }]
  is_shown
}

pub fn has_advice(tab: BrowserTab) -> Bool {
  is_shown = tab.count(css("#advice")) == 1
  expect tab.is_visible("Close hint") == is_shown
  expect is_shown or tab.count(css(".flip-mark")) == 0
  is_shown
}

pub fn letters_in(text: Str) -> List<Text> {
  text.replace(",", "")
    .split(' ')
    .list()
    .filter(word => word.size == 1 and word[0] is 'A'..='Z')
    .map(word => copy word)
}

// The panels that have a mark drawn round them, once they've stopped gliding.
fn marked(tab: BrowserTab) -> List<Text> {
  wait(1s)
  tab.texts(css(".panel .letter")).sorted().filter(letter => {
    mark = "[data-advised={letter}] polygon"
    if tab.count(css(mark)) == 0 { return false }
    rim = read_points(tab, mark)
    middle = (rim.sum(it => it.0) / F64(rim.size), rim.sum(it => it.1) / F64(rim.size))
    is_close(middle, center(tab, letter))
  })
}

pub fn expect_advice(tab: BrowserTab, to_flip: Str?) {
  expect advice(tab)
    == if to_flip is some(panels) {
      "Sliding and turning can't clear this board. Flip at least {panels}."
    } else {
      "The order of the sockets forces no flip."
    }

  expect marked(tab) == letters_in(to_flip else "")
}
