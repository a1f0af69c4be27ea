// Follows the example in README.md, so change the two together.
import test_tabs { BrowserTab, css, open_tab }
import server/scenarios { move_clock }
import ./helpers { mix_on, name_it, sign_in_by_form }
import ./main { play }

test "the example in README.md gives its figures, whatever the date" with scenarios, test_tabs {
  play(() => {
    (days_ahead, today, week_from_tomorrow) = each(
      (0, "Mar 1, 2027", "Mar 2 – Mar 8, 2027"),
      (305, "Dec 31, 2027", "Jan 1 – Jan 7, 2028"),
      (365, "Feb 29, 2028", "Mar 1 – Mar 7, 2028"),
    )
    move_clock(24h * days_ahead)
    tab = open_tab("/")
    sign_in_by_form(tab, "editor", "a-password")
    tab.click("Regions")
    for name in ["Europe", "Asia"] {
      tab.type("New region", name)
      tab.click("Add region")
    }

    tab.click("Book")
    tab.type("Last day", tab.value("First day"))
    tab.type("Share of appearances", "70")
    tab.click("Remove: Asia")
    name_it(tab, "Book this audience", name: "Flash")
    tab.click("Book it")

    tab.click("Book")
    tab.type("Share of appearances", "40")
    expect tab.is_visible("There's room for 6 of your 12 kinds of visitor")
    expect tab.texts(css(".refused li > *")) == ["Everyone in Europe", "Clashes on {today}"]
    expect tab.texts(css(".offered li")) == ["Everyone in Asia"]
    expect tab.texts(css(".tally")) == ["42 of 84 visitor-days", "78 of 84 visitor-days"]
    expect tab.texts(css(".part button")) == ["Lower to 30%", "Move to {week_from_tomorrow}"]
    name_it(tab, "Book around the clashes", name: "Spring")
    tab.click("Book it")
    expect tab.texts(css(".gaps li > *")) == ["Everyone in Europe", today]

    tab.click("Preview")
    expect tab.is_visible("A new customer on a desktop in Europe")
    expect mix_on(tab) == "Flash 70% Default banner 30%"
    tab.click("Next day")
    expect mix_on(tab) == "Spring 40% Default banner 60%"
  })
}
