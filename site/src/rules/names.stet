// How the page tells one panel or cord from another.

pub fn panel_letter(panel: Size) -> Text { "ABCDEFGHIJKLMNOPQRSTUVWXYZ"[panel..panel + 1] }

// Steps of the golden angle keep any few hues far apart. They stay clear of red, which marks
// tangles.
pub fn cord_hue(cord: Size) -> Int { 40 + cord * 107 % 280 }
