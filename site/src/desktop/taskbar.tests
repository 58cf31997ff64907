import test_tabs { css }
import ../steps { clock_in }

with test_tabs

test "in a quiet year, Wait for mail stops at each of four memos, and then at the card" {
  tab = clock_in()
  for date in ["Mon 29 Mar", "Mon 28 Jun", "Mon 27 Sep", "Mon 6 Dec", "Fri 31 Dec"] {
    expect not tab.is_visible("Sorry you're leaving")
    tab.click("Wait for mail")
    expect tab.texts(css(".today b")) == [date]
  }

  expect tab.is_visible("Sorry you're leaving")
}
