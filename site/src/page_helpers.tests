// Ways to read back what the page has drawn.
import test_tabs { BrowserTab, css }

// The first letter of each tile's kind, in reading order.
pub fn kinds(tab: BrowserTab) -> Text {
  var letters = ""
  for place in 1..=tab.count(css(".tile")) {
    label = tab.attribute(css(".tile:nth-child({place})"), "aria-label") else panic("no label")
    letters.add((label.cut_text(": ").1 else panic("no kind")).first_bytes(1))
  }

  letters
}
