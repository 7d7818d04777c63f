import test_tabs { becomes_true }
import ./pages { open_sample }

test "a spring plays through with the sound on, which can be turned off again" with test_tabs {
  tab = open_sample()
  tab.click("Sound")
  expect tab.attribute("Sound", "aria-pressed") == "true"
  tab.click("Let them dance")
  expect becomes_true(10s, () => tab.is_visible("Hatch the eggs"))
  tab.click("Sound")
  expect tab.attribute("Sound", "aria-pressed") == "false"
}
