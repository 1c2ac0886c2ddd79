// Measures the names whose width can't be guessed. A plain name is never measured, since that would
// move every page test to Chromium.
//
// There are two ways, and they give different widths. A card has just its name, on one line and in
// italics, so that text is measured where it's drawn. On the plate, names wrap among other words,
// and the finale's are upright, so each is measured by itself, upright, on a canvas.
import browser
import /site/src/drawing/fitting { Card, can_guess_width, guessed_ems }
import /site/src/drawing/loom { Layout }
import ./game

// Its view needs the name as its key, and has to call `measure` once the name is drawn.
pub helper fitted_card(layout: Layout, name: Str) {
  var ems = guessed_ems(name)
  pub live card = Card(layout, @ems)

  // The card is first drawn at the guess, and only ever grows from that.
  pub fn measure(text: SVGTextElement) {
    if not can_guess_width(name) {
      @ems = max(@ems, text.get_computed_text_length() / @card.font_size)
    }
  }
}

live unusual = game.evening.guests().map(it => it.title()).filter(name => not can_guess_width(name))

var measured = Map<Text, F64>()

pub fn ems_on_plate(name: Str) -> F64 { @measured.get(name) else guessed_ems(name) }

// In pixels. It's large, so that the browser's rounding hardly matters.
const pen_size = 100.0

task measure_for_the_plate {
  run while not @unusual.is_empty()
  restart on @unusual

  style = window.get_computed_style(document.document_element)
  pen = OffscreenCanvas(1, 1).get_context("2d") else panic("a new canvas has a 2D context")
  pen.font = "{pen_size}px {style.get_property_value("--font-heading")}"
  @measured = Map.of(@unusual, name => (name, pen.measure_text(name).width / pen_size))
}
