import test_tabs { css }
import server/scenarios { anonymous }
import ./account { joined }
import ./fixtures {
  accepting, april, bookkeeper, entered, february, january, march, proposals_for, viewer,
}
import ./main { play }

test "a month is started once, and not before it has begun" with scenarios {
  play(() => {
    bea = bookkeeper()
    bea.send(Server.months.start(march))
    expect bea.send(Server.months.start(march)) fails e
      and e.message == "March 2027 has already been started."
    expect bea.send(Server.months.start(april)) fails e
      and e.message == "April 2027 hasn't begun yet."
  })
}

test "only those who have been let in see the months" with scenarios {
  play(() => {
    bookkeeper().send(Server.months.start(february))
    expect viewer().send(Server.months.list()).size == 1
    expect joined("mal").send(Server.months.list()) fails e and e.kind is :forbidden
    expect anonymous().send(Server.months.list()) fails e and e.kind is :signed_out
  })
}

test "the form offers last month, and the list has the newest first" with scenarios, test_tabs {
  play(() => {
    bea = bookkeeper()
    tab = bea.open_tab("/")
    expect tab.is_visible("No months yet")
    tab.click("Start month")
    bea.send(Server.months.start(january))
    tab.visit("/")
    expect tab.texts(css(".months h2")) == ["February 2027", "January 2027"]
    expect not viewer().open_tab("/").is_visible("Start month")
  })
}

test "the meter divides a month into paired, explained and unexplained" with scenarios, test_tabs {
  play(() => {
    bea = entered(
      bookkeeper(),
      ["02-03 RENT -250", "02-05 FEE -200", "02-06 SALE 300"],
      ["02-03 Rent -250"],
    )
    bea.send(accepting(proposals_for(bea)[0]))
    tab = bea.open_tab("/")
    expect tab.texts(css(".months li"))
      == ["February 2027 3 of 4 lines matched $300.00 unexplained"]

    tab.click(css(".months a"))
    expect tab.texts(css(".unexplained")) == ["$300.00 unexplained"]
    expect tab.texts(css(".legend li"))
      == ["Paired by the app $500.00", "Explained $200.00", "1 of 4 lines left"]
    for (share, width) in [("paired", "50"), ("explained", "20"), ("left", "30")] {
      expect tab.attribute(css(".meter .{share}"), "style") is some(style)
        and style.contains("width: {width}%")
    }
  })
}
