import test_tabs { css, open_tab, wait }
import ./page_helpers { color, days_shown, dial_angle, face, pixel, point }

with test_tabs

test "the dial follows a drag, with its knob, until it's let go" {
  tab = open_tab("/")
  point(tab, dial_angle(20.0), 0.78)
  tab.pointer_down()
  expect days_shown(tab).is_near(20.0, 0.1)
  point(tab, dial_angle(12.0), 0.3)
  tab.pointer_up()
  point(tab, dial_angle(50.0), 0.78)
  expect days_shown(tab).is_near(12.0, 0.1)
  expect color(tab, dial_angle(12.0), 0.748).r == 255 and color(tab, dial_angle(20.0), 0.748).r < 60
}

test "a drag past the end of the dial doesn't jump to the other end" {
  tab = open_tab("/")
  point(tab, 0.4, 0.78)
  tab.pointer_down()
  point(tab, 0.6, 0.78)
  expect days_shown(tab) == 90.0
}

test "twisting the coil a quarter turn adds half a turn to its 354 nights" {
  tab = open_tab("/")
  point(tab, 0.0, 0.5)
  tab.pointer_down()
  expect days_shown(tab) == 29.53
  point(tab, 0.25, 0.5)
  expect days_shown(tab).is_near(354.0 / (354.0 / 29.53 + 0.5), 0.02)
}

test "Escape takes back a drag, and ends it" {
  tab = open_tab("/")
  point(tab, 0.0, 0.78)
  tab.pointer_down()
  tab.press("escape")
  point(tab, -0.2, 0.78)
  expect days_shown(tab) == 29.53
}

test "a second finger is ignored, and an interrupted touch is taken back" {
  tab = open_tab("/")
  (x, y) = pixel(tab, dial_angle(20.0), 0.78)
  (other_x, other_y) = pixel(tab, dial_angle(3.0), 0.78)
  tab.finger_down(face, x, y)
  tab.finger_down(face, other_x, other_y, finger: 2)
  tab.finger_move(face, other_x, other_y - 30.0, finger: 2)
  tab.finger_up(finger: 2)
  expect days_shown(tab).is_near(20.0, 0.1)
  tab.cancel_touch()
  expect days_shown(tab) == 29.53
}

test "the keys and the buttons step the dial, as far as its ends" {
  tab = open_tab("/")
  tab.press_in(face, "home")
  tab.press("left")
  expect days_shown(tab) == 2.0
  tab.press("pageup")
  tab.press("right")
  expect days_shown(tab) == 3.005
  tab.press("end")
  tab.click("Wind looser")
  expect days_shown(tab) == 90.0
  tab.click("Wind tighter")
  expect days_shown(tab) == 89.5
}

test "a period can be typed, and one that's off the dial is turned down" {
  tab = open_tab("/")
  tab.type("Days a turn", "9,5")
  tab.press("enter")
  tab.type("Days a turn", each("1", "soon"))
  tab.press("enter")
  expect days_shown(tab) == 9.5 and tab.value("Days a turn") == "9.5"
  expect tab.is_visible("The dial takes a number of days from 2 to 90.")
}

test "typing the moon's period as it's shown winds to the moon itself, and 29.5 doesn't" {
  (typed, is_moon) = each(("29,53", true), ("29.5", false))
  tab = open_tab("/")
  tab.set_reduced_motion(true)
  wait(100ms)
  tab.click("Week")
  tab.type("Days a turn", typed)
  tab.press("enter")
  expect tab.attribute("Moon", "aria-pressed") == "{is_moon}"
  expect tab.texts(css(".readout"))[0].ends_with("Suggested.") == is_moon
}

test "a preset glides to its period, unless the dial is turned on the way" {
  tab = open_tab("/")
  tab.set_frame_rate(10)
  tab.click("Week")
  wait(400ms)
  expect 7.0 < days_shown(tab) < 29.0
  wait(1s)
  expect days_shown(tab) == 7.0
  tab.click("Moon")
  wait(300ms)
  tab.press_in(face, "home")
  wait(2s)
  expect days_shown(tab) == 2.0
}

test "there's no glide for someone who has asked for less motion" {
  tab = open_tab("/")
  tab.set_reduced_motion(true)
  tab.click("Week")
  expect days_shown(tab) == 7.0
}

test "the dial snaps to a mark that's close, and to no other" {
  tab = open_tab("/")
  wait(1s)
  point(tab, dial_angle(7.1), 0.78)
  tab.pointer_down()
  expect days_shown(tab) == 7.0
  point(tab, dial_angle(7.3), 0.78)
  expect days_shown(tab).is_near(7.3, 0.05)
}
