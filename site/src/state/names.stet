// How wide the evening's names are in the page's serif font, so that the plate can make room.
import browser
import /site/src/drawing/beads { can_guess_width, width_in_ems }
import ./game

// Measuring a plain name too would move every page test to Chromium.
live unusual = game.evening.guests().map(it => it.title()).filter(name => not can_guess_width(name))

var measured = Map<Text, F64>()

pub fn ems_of(name: Str) -> F64 { @measured.get(name) else width_in_ems(name) }

task measure {
  run while not @unusual.is_empty()
  restart on @unusual

  style = window.get_computed_style(document.document_element)
  pen = OffscreenCanvas(1, 1).get_context("2d") else panic("a new canvas has a 2D context")
  pen.font = "100px {style.get_property_value("--font-heading")}"
  @measured = Map.of(@unusual, name => (name, pen.measure_text(name).width / 100.0))
}
