// Whether the browser has zoomed in on the page, as it does for a pinch on a dialog or the toolbar.
import browser

pub var is_zoomed_in = false

// A zoom outlasts a reload, so it's measured from the start. The widths are compared because a
// browser that's set to show desktop sites is zoomed out at a scale of less than 1.
task follow_zoom {
  seen = window.visual_viewport else return
  loop {
    @is_zoomed_in = seen.width < F64(document.document_element.client_width - 1)
    _ = await seen.next_resize()
  }
}
