import test_tabs { css, open_tab }
import ./rules/trunk { Trunk }

test "moss is painted where the trunk has it" with test_tabs {
  tab = open_tab("/")
  moss = Trunk(:oak, :wide, 1).patches[0]
  color = tab.color_at(css("canvas"), moss.x, moss.y)
  expect moss.growth == :moss and color.g > color.r and color.g > color.b
}
