// The window, and how much of it the panels take from the meadow.
import page { Rect }

// This is the window, and what has been measured of the panels along its top and of the footer,
// which has the news and the controls. They're in pixels, and grow with the browser's text.
pub data Screen { size: (Int, Int), panels: List<Rect> = [], footer_height: F64 = 0.0 }

// These are the ways that app.css and controls.css lay the panels out, and the least pixels that
// each leaves for the figures, and for the footer on the soil. They suit ordinary text and most
// news, so that the soil seldom has to move.
pub table Layout | least_figures: F64 | least_soil: F64 {
  // The figures are beside the title, and the controls are in one row.
  laptop         | 105.0              | 150.0
  // The figures are under the title, and the controls are in two rows.
  upright        | 172.0              | 190.0
  // This is the upright layout in a short window, where the footer is tighter.
  short_upright  | 172.0              | 160.0
  // The title has gone, but the controls still need two rows.
  small_sideways | 62.0               | 140.0
  // The figures are at the very top, and the controls are in one tight row.
  sideways       | 62.0               | 95.0
}

// The style sheets break at the same ems, but theirs follow the browser's text. These stay at its
// usual size, since a layout is only the least room, and panels that need more are measured.
const usual_em = 16.0

type WindowWidth = slim | narrow | middling | wide
type WindowHeight = very_short | short | tall

fn width_of(pixels: Int) -> WindowWidth {
  ems = F64(pixels) / usual_em
  if ems < 30.0 { return :slim }
  if ems < 40.0 { return :narrow }
  if ems <= 45.0 { :middling } else { :wide }
}

fn height_of(pixels: Int) -> WindowHeight {
  ems = F64(pixels) / usual_em
  if ems < 20.0 { return :very_short }
  if ems <= 31.25 { :short } else { :tall }
}

// No two rows overlap, so their order doesn't matter.
table layout_for(width: WindowWidth, height: WindowHeight) -> Layout {
  :wide                         | :tall                 => :laptop
  :slim or :narrow or :middling | :tall                 => :upright
  :slim                         | :short or :very_short => :short_upright
  :narrow                       | :short or :very_short => :small_sideways
  :middling                     | :short                => :small_sideways
  :middling                     | :very_short           => :sideways
  :wide                         | :short or :very_short => :sideways
}

pub fn Screen.layout(self) -> Layout { layout_for(width_of(@size.0), height_of(@size.1)) }

// This is how far down the window the figures reach.
pub fn Screen.figures(self) -> F64 {
  var reach = @layout().least_figures
  for panel in @panels { reach = max(reach, panel.y + panel.height) }
  reach
}
