import test_tabs { BrowserTab, css, wait }

pub fn remark(tab: BrowserTab) -> Text { tab.texts(css(".remark")).join("") }
pub fn choice(tab: BrowserTab) -> Text { tab.texts(css(".choice")).join("") }

pub fn square(name: Str) -> Text { ".target[data-cell={name}]" }

// Clicks each of these buttons or squares in turn, and lets the paper settle after each.
pub fn play(tab: BrowserTab, targets: [Str]) {
  for target in targets {
    if target.size == 2 { tab.click(css(square(target))) } else { tab.click(target) }
    wait(3s)
  }
}
