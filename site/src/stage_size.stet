// How large the stage is on the screen, which says how much room its labels have.
import browser
import ./labels { Room }

pub var room = Room { width: 0, height: 0 }

pub fn measure(stage: HTMLElement) {
  box = stage.get_bounding_client_rect()
  font_size = window.get_computed_style(document.document_element).get_property_value("font-size")
  rem = font_size.strip_suffix("px")?.to_float() else panic("a computed size is in pixels")
  @room = Room {
    width: (100.0 * box.width / rem).to_int_clamped(0, 1_000_000),
    height: (100.0 * box.height / rem).to_int_clamped(0, 1_000_000),
  }
}
