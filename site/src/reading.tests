// Reads the page back, for the page tests.
import test_tabs { BrowserTab, css }

pub fn stops_on_slip(tab: BrowserTab, number: Int) -> List<Text> {
  List.filled_by(
    tab.count(css("#slip-{number} .postmark")),
    position => label_of(tab, "#slip-{number} .stop:nth-child({position + 1}) .postmark"),
  )
}

fn label_of(tab: BrowserTab, selector: Str) -> Text {
  tab.attribute(css(selector), "aria-label") else panic("{selector} has no label")
}
