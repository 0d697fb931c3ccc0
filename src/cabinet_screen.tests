import test_tabs { css }
import server/scenarios
import ./cabinet
import ./helpers/accounts { invited }
import ./helpers/screens { rows }
import ./helpers/team { team }
import ./main { play }
import ./swaps

test "the cabinet says where each filter is, from the bluest to the reddest"
    with scenarios, test_tabs {
  play(() => {
    crew = team()
    _ = crew.tom.send(Server.cabinet.add(cabinet.Details {
      name: "r",
      center: 623.1,
      width: 2.0,
      shelf: "A2",
    }))

    crew.load("VB")
    crew.tom.send(Server.swaps.record_other(1, crew.id("V"), crew.id("R"), "A test"))
    crew.take_out_of_service("U", "Scratched")
    crew.book(crew.ann, 5, "BI")
    crew.book(crew.bo, 3, "I")

    tab = crew.ann.open_tab("/cabinet")
    expect tab.is_visible("6 filters: 2 in the wheel, 1 out of service")
    expect rows(tab) == [
      "U | 365 nm | Out of service: Scratched | Not booked | 0",
      "B | 445 nm | In slot 2 | Fri, Mar 5 | 1",
      "V | 551 nm | In the cabinet | Not booked | 2",
      "r | 623.1 nm | On shelf A2 | Not booked | 0",
      "R | 658 nm | In slot 1 | Not booked | 1",
      "I | 806 nm | In the cabinet | Wed, Mar 3 | 0",
    ]

    // B passes 395 to 495 nm, on a scale from 300 to 1,000.
    style = tab.attribute(css("tbody tr:has(a[href$='03-05']) .passband > span"), "style") else ""
    expect style.contains("left: 13.6%") and style.contains("width: 14.3%")
    expect not tab.is_visible("Add a filter") and not tab.is_visible("Actions for B")
  })
}

test "a technician stocks an empty cabinet, and looks after it" with scenarios, test_tabs {
  play(() => {
    tab = invited("tom", :technician).0.open_tab("/cabinet")
    expect tab.is_visible("The day crew hasn't added any filters yet.")
    tab.click("Add a standard set")
    tab.click("Johnson UBVRI")
    expect tab.is_visible("Added 5 filters.")

    tab.click("Add a filter")
    tab.type("Name", "V")
    tab.type("Center, in nm", "1020")
    tab.type("Width, in nm", "120")
    tab.click("Add")
    expect tab.is_visible("There's already a filter named V.")
    tab.type("Name", "Y")
    tab.click("Add")

    tab.click("Actions for Y")
    tab.click("Edit")
    tab.type("Shelf", "C1")
    tab.click("Save")
    expect tab.is_visible("On shelf C1")

    tab.click("Actions for B")
    tab.click("Take out of service")
    tab.type("What's wrong with it?", "Dusty")
    tab.click("Take it out of service")
    expect tab.is_visible("Out of service: Dusty")
    tab.click("Actions for B")
    tab.click("Return to service")

    tab.click("Actions for U")
    tab.click("Delete")
    tab.click("Delete it")
    expect tab.texts(css(".glass")) == ["B", "V", "R", "I", "Y"]
    expect tab.is_visible("5 filters: 0 in the wheel, 0 out of service")
  })
}
