// This is a model in plain pixels, whose first match wins.
table least_room(across: Int, down: Int) -> (F64, F64) {
  640..=720 | 0..=319 => (62.0, 95.0)
  0..=479   | 0..=500 => (172.0, 160.0)
  0..=720   | 0..=500 => (62.0, 140.0)
  _         | 0..=500 => (62.0, 95.0)
  0..=720   | _       => (172.0, 190.0)
  _         | _       => (105.0, 150.0)
}

test "each size of window leaves the figures and the soil their least room" {
  for across in 0..=900 {
    for down in 0..=600 {
      layout = Screen { size: (across, down) }.layout()
      expect (layout.least_figures, layout.least_soil) == least_room(across, down)
    }
  }
}
