// What both screens are drawn in. It keeps the grid from moving under someone's hand.
//
// This file only measures. It sets the class `held` and two lengths, and two rules do the holding:
// - `.screen.held`, in styles/frame.css, keeps the page `--held-height` tall, and stops the browser
//   from scrolling to follow a panel.
// - `.held .middle`, in styles/bench.css, keeps the grid at `--held-grid-top` in the layout where
//   it's sticky.
import browser

// How things stood when the grid was last used. The panels round it grow and shrink with each
// press, and the browser would otherwise scroll to follow them.
type Hold { scrolled: F64, page_height: F64, grid_top: F64 }

var hold: Hold? = none

pub view Screen(children: view(), ...div) {
  <div
    class="screen"
    class.held={@hold is not none}
    style.--held-height={@hold?.page_height}
    style.--held-grid-top={@hold?.grid_top}
    ...
  >
    children()
  </div>
}

// Keeps the page and the grid where they are, until the person next scrolls. At the top of the
// page, nothing would move them.
pub fn hold_still() {
  if window.scroll_y <= 0.0 { return }
  @hold = Hold {
    scrolled: window.scroll_y,
    page_height: document.body.get_bounding_client_rect().height,
    grid_top: grid_element().get_bounding_client_rect().top,
  }
}

task let_go_at_a_scroll {
  run while @hold is not none

  // The event for a scroll that came just before the press may arrive after it.
  while @hold?.scrolled == window.scroll_y { await Window.wait_for(["scroll"]) }
  @hold = none
}

// `Window.focus` would scroll the whole grid into view.
pub fn focus_grid_in_place() {
  hold_still()
  grid_element().focus(prevent_scroll: true)
}

// For a button that ends a sketch. If a key pressed it, the grid comes into view, as it does for
// Tab.
pub fn return_to_grid(click: PointerEvent) {
  if click.click_count == 0 { Window.focus("grid") } else { focus_grid_in_place() }
}

fn grid_element() -> Element {
  document.query_selector("#grid") else panic("both screens have a grid")
}
