import test_tabs { css, wait }
import ../helpers { give_up_on, kept, open_with, start_hunt, steady_diary }

with test_tabs

const friends_link = "/?wood=pine&tree=42"

test "a friend's link asks before it replaces a finished season, and Enter keeps that" {
  set_time_limit(2m)
  tab = open_with(steady_diary(7), friends_link)
  tab.click("Start hunting")
  wait(2s)
  expect tab.count(css(".hud")) == 0
  expect tab.has_text(css("dialog"), "a finished oak season") and tab.is_focused("Keep it")

  tab.press("enter")
  expect tab.count(css("dialog")) == 0 and tab.attribute("Pine", "aria-pressed") == "true"
  tab.click("See your last family tree")
  expect tab.value("Link to this tree").ends_with("/?wood=oak&tree=7")
}

test "a season that's to be replaced stays saved until the new one's first hunt ends" {
  set_time_limit(2m)
  tab = open_with(steady_diary(7), friends_link)
  tab.click("Start hunting")
  start_hunt(tab, "Replace it")
  tab.reload()
  tab.set_frame_rate(10)
  expect kept(tab) == steady_diary(7)

  tab.click("Start hunting")
  give_up_on(tab, "Replace it")
  expect kept(tab).wood == :pine and kept(tab).seed == 42 and kept(tab).records.size == 1
  tab.reload()
  expect tab.is_visible("Continue: Generation 2")
}
