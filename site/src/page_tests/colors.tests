// Reads the picture, for the tests of the page. Places are in cells.
import test_tabs { BrowserTab, TestColor, css }
import ./helpers { pixels_per_cell }

pub fn color_of(tab: BrowserTab, x: F64, y: F64) -> TestColor {
  tab.color_at(css("canvas"), x * pixels_per_cell, y * pixels_per_cell)
}

// The colors at even steps along a line, whose ends are given in cells.
pub fn colors_along(
  tab: BrowserTab,
  from: (F64, F64),
  to: (F64, F64),
  count: Int,
) -> List<TestColor> {
  List.filled_by(count, k => {
    share = F64(k) / F64(count - 1)
    color_of(tab, from.0 + (to.0 - from.0) * share, from.1 + (to.1 - from.1) * share)
  })
}

pub fn color_around(tab: BrowserTab, x: F64, y: F64) -> TestColor {
  mean(colors_along(tab, (x - 1.5, y), (x + 1.5, y), 5))
}

fn mean(colors: [TestColor]) -> TestColor {
  TestColor {
    r: colors.sum(color => color.r) / colors.size,
    g: colors.sum(color => color.g) / colors.size,
    b: colors.sum(color => color.b) / colors.size,
  }
}

pub fn brightness(color: TestColor) -> Int { Int(color.r) + color.g + color.b }

pub fn darkest(colors: [TestColor]) -> Int { colors.map(brightness).min() else panic("no colors") }

pub fn is_sandy(color: TestColor) -> Bool {
  color.r > color.g > color.b and brightness(color) > 300
}

pub fn is_turquoise(color: TestColor) -> Bool { min(color.g, color.b) > Int(color.r) + 40 }

pub fn is_blue(color: TestColor) -> Bool { color.b > Int(max(color.r, color.g)) + 40 }

pub fn is_pale(color: TestColor) -> Bool { color.r > 225 and color.g > 200 }

pub fn is_golden(color: TestColor) -> Bool { color.r > 215 and color.g > 170 and color.b < 170 }

pub fn is_black(color: TestColor) -> Bool { color.r < 70 and color.g < 70 }
