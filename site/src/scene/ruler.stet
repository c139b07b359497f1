// Measuring the page needs a real browser, which is much slower in tests. So it's behind a port,
// and tests that have nothing to do with the camera can do without it.
import page { Rect }

pub port Ruler {
  rect(selector: Str) -> Rect?
}

pub data PageRuler {}

pub PageRuler is Ruler {
  fn rect(self, selector: Str) -> Rect? { page.rect(selector) }
}

// Calls back now, and whenever the element moves or changes size, if it can be measured at all.
pub fn watch(selector: Str, on_change: fn()) {
  await next_draw()
  if Ruler.rect(selector) is not none { await page.watch_rect(selector, _ => on_change()) }
}
