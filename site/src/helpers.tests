// Steps and questions that the page tests share.
import test_tabs { BrowserTab, css, open_tab }
import ./rules/geometry { Vector, point }

fn parse_point(text: Str) -> Vector {
  [some(x), some(y)] = text.split(' ').list().map(part => part.to_float()) else panic("not a point")
  point(x, y)
}

// The two ends of each line in a path.
pub fn lines_of(tab: BrowserTab, selector: Str) -> List<(Vector, Vector)> {
  path = tab.attribute(css(selector), "d") else panic("not a path")
  path.split('M').list()[1..].map(line => {
    (from, to) = line.cut('L')
    (parse_point(from), parse_point(to else ""))
  })
}

// A low frame rate lets a whole day pass quickly.
pub fn open_vault(address: Str = "/") -> BrowserTab {
  tab = open_tab(address)
  tab.set_frame_rate(4)
  tab
}
