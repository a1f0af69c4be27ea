import test_tabs { BrowserTab, css }
import server/scenarios { anonymous, wait }
import ./helpers {
  asia, book, cancel_as, europe, invited, march, mix_on, open_office, signed_in, spring,
}
import ./main { play }
import ./regions

with scenarios, test_tabs

test "a viewer previews the mix for each kind of visitor and date" {
  play(() => {
    (ann, bo) = open_office()
    _ = book(ann, "Sale", march(1, 9, 30, [europe]))
    _ = book(bo, "App", march(9, 12, 70, [europe, asia], [:phone], [:returning]))
    tab = invited("vi").0.open_tab("/preview")
    expect mix_on(tab) == "Sale 30% Default banner 70%" and not tab.is_visible("Book this visitor")

    tab.type("Date", "2027-03-09")
    tab.click(css("button", text: "Phone"))
    expect mix_on(tab) == "Sale 30% Default banner 70%"
    tab.click(css("button", text: "Returning"))
    expect tab.is_visible("A returning customer on a phone in Europe")
    expect mix_on(tab) == "App 70% Sale 30%"
    second = css(".mix-bar rect:last-child")
    expect tab.attribute(second, "x") == "70" and tab.attribute(second, "width") == "30"
    expect tab.texts(css(".square")).chunks(6).map(row => row.join(" "))
      == ["30% 30% 30% 30% 30% 100%", "0% 0% 0% 0% 0% 70%", "0% 0% 0% 0% 0% 0%"]
    expect tab.texts(css(".on-phone .banner-art")) == ["App is here"]
    tab.click("Show Sale")
    expect tab.texts(css(".on-phone .banner-art")) == ["Sale is here"]

    tab.click("Next day")
    expect mix_on(tab) == "App 70% Default banner 30%"
    tab.type("Region", "Americas")
    expect mix_on(tab) == "Default banner 100%"
  })
}

test "a canceled campaign stays in the days that it ran, and leaves today" {
  play(() => {
    (ann, _) = open_office()
    id = book(ann, "Sale", march(1, 9, 30, [europe]))
    wait(48h)
    cancel_as(ann, id)
    tab = ann.open_tab("/preview")
    expect tab.value("Date") == "2027-03-03" and mix_on(tab) == "Default banner 100%"
    tab.click("Previous day")
    expect mix_on(tab) == "Sale 30% Default banner 70%" and not tab.is_visible("Book this visitor")
  })
}

test "a marketer goes from a preview to booking that visitor" {
  play(() => {
    tab = open_office().0.open_tab("/preview?day=2027-03-20")
    tab.click("A returning customer on a tablet in Asia: 0% booked")
    tab.click("Book this visitor")
    expect tab.value("First day") == "2027-03-20"
    expect tab.texts(css(".offered li")) == ["Returning customers on tablet in Asia"]
  })
}

test "the preview opens on a region that isn't retired" {
  play(() => {
    (ann, _) = open_office()
    signed_in("editor").send(Server.regions.set_retired(europe, true))
    expect ann.open_tab("/preview").is_visible("A new customer on a desktop in Asia")
  })
}

test "a retired region can be previewed, but not booked from there" {
  play(() => {
    (ann, bo) = open_office()
    _ = book(ann, "Spring", spring())
    signed_in("editor").send(Server.regions.set_retired(asia, true))
    tab = bo.open_tab("/preview?day=2027-03-10")
    expect tab.texts(css("option")) == ["Europe", "Asia (retired)", "Americas"]
    tab.type("Region", "Asia (retired)")
    expect tab.is_visible("A new customer on a desktop in Asia")
    expect mix_on(tab) == "Spring 40% Default banner 60%"
    expect not tab.is_visible("Book this visitor")
    tab.type("Region", "Europe")
    expect tab.is_visible("Book this visitor")
  })
}

test "there's no preview before a region is listed, or for a stranger" {
  play(() => {
    expect invited("vi").0.open_tab("/preview").has_text(css("main"), "nobody to preview")
    expect anonymous().send(Server.preview.mix(none, none, :phone, :new)) fails e
      and e.kind is :signed_out
  })
}

test "quick presses on a slow network all count" {
  play(() => {
    tab = open_office().0.open_tab("/preview")
    for target in ["Next day", "Next day", "Phone", "Returning"] {
      tab.set_network(:late_reply(2s), only: "preview/mix")
      tab.click(target)
    }

    wait(20s)
    expect tab.is_visible("Wednesday, March 3, 2027")
    expect tab.is_visible("A returning customer on a phone in Europe")
  })
}
