import test_tabs { css }
import server/scenarios
import ./fixtures { accepting, bookkeeper, details, entered, february, proposals_for, viewer }
import ./main { play }
import ./lines

test "an undone match is offered again, and can't be undone twice" with scenarios {
  play(() => {
    bea = entered(bookkeeper(), ["02-03 AWS -1254"], ["02-02 AWS -1245"])
    swap = copy proposals_for(bea)[0]
    bea.send(accepting(swap))
    bea.send(Server.matching.undo(february, swap))
    expect proposals_for(bea) == [swap]
    expect bea.send(Server.matching.undo(february, swap)) fails e
      and e.message == "That match has just been undone."
  })
}

test "the guide's Undo puts the amount back" with scenarios, test_tabs {
  play(() => {
    tab = entered(bookkeeper(), ["02-03 AWS -54"], ["02-02 Hosting -45"])
      .open_tab("/months/2027-02/guide")
    tab.click("Accept")
    expect tab.texts(css(".recent small")) == ["Swapped digits · $99.00 explained by bea"]
    tab.click("Undo Hosting")
    expect tab.is_visible("$99.00 unexplained") and tab.is_visible("Swapped digits?")
  })
}

test "an obvious pair that's undone is listed as rejected, and stays apart"
    with scenarios, test_tabs {
  play(() => {
    bea = entered(bookkeeper(), ["02-03 FIGMA -45", "02-28 FEE -5"], ["02-02 Notion -45"])
    bea.send(accepting(proposals_for(bea)[0]))
    onlooker = viewer().open_tab("/months/2027-02/matches")
    expect onlooker.texts(css("tbody tr")) == [
      "FEE Add −$5.00 to the books. Missing from the books bea −$5.00 $0.00 −$5.00",
      "Notion Same amount The app −$45.00 −$45.00 $0.00",
    ]
    onlooker.click("Notion")
    expect not onlooker.is_visible("Undo this match")

    tab = bea.open_tab("/months/2027-02/matches")
    tab.click("Notion")
    tab.click("Undo this match")
    bea.send(Server.lines.add(february, :bank, [details("02-28 INTEREST 2")]))
    tab.reload()
    expect tab.is_visible("Matched (1)")
    tab.click("Rejected (1)")
    expect tab.texts(css("tbody tr")) == ["Notion Same amount bea −$45.00 −$45.00 $0.00"]
  })
}
