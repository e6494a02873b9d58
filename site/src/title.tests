import test_tabs { BrowserTab, css }
import ./rides { open_title }

with test_tabs

const nights: List<Text> = ["Friday", "Saturday", "Sunday", "Lundi Gras", "Mardi Gras"]

fn chosen(tab: BrowserTab) -> List<Text> { nights.filter(night => tab.is_checked(night)) }

test "Friday is chosen when the page opens, and the mouse or a finger chooses any night" {
  set_time_limit(120s)
  is_touch = each(true, false)
  tab = open_title(is_touch: is_touch)
  if is_touch { tab.resize(390, 800) }
  expect chosen(tab) == ["Friday"]
  for night in nights[1..] + nights[..2] {
    if is_touch { tab.tap(night) } else { tab.click(night) }
    expect chosen(tab) == [night] and tab.texts(css(".name:has(.tick)")) == [night]
  }

  expect not tab.overflows_horizontally(css(".title, .nights label"))
  tab.reload()
  expect chosen(tab) == ["Friday"]
}

test "the keyboard chooses any night, and starts the parade" {
  tab = open_title()
  tab.press("shift+tab")
  for night in nights[1..] {
    tab.press("right")
    expect chosen(tab) == [night]
  }

  tab.press("tab")
  tab.press("enter")
  expect tab.texts(css(".hud dd")) == ["0", "36", "0"]
}
