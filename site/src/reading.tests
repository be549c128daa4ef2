// Reads back what the page draws, where that isn't text.
import test_tabs { BrowserTab, css }

// The number in an element's only inline style, such as the 40 of "width: 40%".
pub fn styled_number(tab: BrowserTab, selector: Str) -> F64? {
  style = try tab.attribute(css(selector), "style")
  (try style.cut(':').1).replace(";", "").replace("%", "").trim().to_float()
}
