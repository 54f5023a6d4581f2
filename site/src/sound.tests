import test_tabs
import ./helpers { bare_bark, open_game }

test "the sound is on until it's switched off, which outlasts a reload" with test_tabs {
  set_time_limit(2m)
  tab = open_game()
  expect tab.attribute("Sound", "aria-pressed") == "true"
  tab.click("Sound")
  helpers.peck(tab, bare_bark)
  tab.reload()
  expect tab.attribute("Sound", "aria-pressed") == "false"
}
