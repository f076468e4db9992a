// How far the browser has zoomed the page in. A page can't undo a pinch in every browser, so play
// is shrunk to fit the part of the window that's still in view.
import browser
import ./rules/vector { Vector, at }

// `corner` is the top left of what's in view, in the window's pixels.
pub data View { corner: Vector = Vector {}, zoom: F64 = 1.0 }

pub var view = View {}
pub live is_zoomed = @view.zoom > 1.0

task follow_pinches {
  // Every pinch begins with one of these. Asking sooner would move every test to Chromium.
  await Window.wait_for(["touchstart", "wheel"])
  visual = window.visual_viewport else return
  visual.on_resize(_ => measure(visual))
  visual.on_scroll(_ => measure(visual))
  measure(visual)

  // The listeners last as long as the task.
  await until false
}

// The browser's own `scale` isn't 1 for a whole page that a phone lays out as a desktop would.
fn measure(visual: VisualViewport) {
  width = F64(document.document_element.client_width)
  is_whole = visual.width > width - 1.0
  corner = at(visual.offset_left, visual.offset_top)
  @view = if is_whole { View {} } else { View { corner, zoom: width / visual.width } }
}
