import test_tabs { BrowserTab, css }

// The swells in whose columns the chart draws a mark of this kind.
pub fn swells_with(tab: BrowserTab, mark: Str) -> List<Int> {
  List.filled_by(36, i => i + 1).filter(swell => tab.count(css("{mark}[data-swell='{swell}']")) > 0)
}
