// How the page tells one panel or cord from another.

pub fn panel_letter(panel: Size) -> Text { "ABCDEFGHIJKLMNOPQRSTUVWXYZ"[panel..panel + 1] }

pub fn panel_list(panels: [Size]) -> Text {
  letters = panels.map(panel_letter)
  if letters.size < 2 { return letters.join("") }
  "{letters[..letters.size - 1].join(", ")} and {letters[letters.size - 1]}"
}

expect panel_list([0]) == "A" and panel_list([0, 4]) == "A and E"
expect panel_list([2, 5, 6]) == "C, F and G"

// Steps of the golden angle keep any few hues far apart. They stay clear of red, which marks
// tangles.
pub fn cord_hue(cord: Size) -> Int { 40 + cord * 107 % 280 }
