// Keeps the buttons under the choices in their places, so that a second tap can't land on another.
// Three things could move them, and this file and steady.css deal with them all:
//
// - The opponent's remark, or the notice in its place, so that has a fixed height.
// - The choices and the notes above them, so those have one too, until the real game is over.
// - The page's own length, so it keeps its scrollbar, and doesn't get shorter than it's scrolled.
import browser

// How far down the page the window reaches. If the page got shorter than that, the browser would
// scroll it back.
var scrolled_to = 0.0

task follow_scrolling {
  loop {
    // Waiting for "scroll" would move every page test to Chromium.
    await Window.wait_for(["scrollend", "resize"])

    // A phone lets the page be pulled past its end, which mustn't lengthen it.
    end = F64(document.document_element.scroll_height)
    @scrolled_to = min(window.scroll_y + F64(window.inner_height), end)
  }
}

// The whole page goes inside this.
pub view Steady(children: view(), ...div) {
  <div class="steady" style.min-height="{@scrolled_to}px" ...>children()</div>
}
