import test_tabs { css }
import server/scenarios
import ./helpers/team { team }
import ./main { play }

test "each link in the bar opens its screen" with scenarios, test_tabs {
  play(() => {
    tab = team().manager.open_tab("/account")
    for label in ["Nights", "Plan", "Cabinet", "Log", "People", "Settings", "Tonight"] {
      tab.click(css(".shell > header nav a", text: label))
      expect tab.title() == label and tab.texts(css("[aria-current=page]:any-link")) == [copy label]
    }
  })
}

test "only a manager has the people and the settings" with scenarios, test_tabs {
  play(() => {
    tab = team().tom.open_tab("/")
    expect tab.texts(css("nav a")) == ["Tonight", "Nights", "Plan", "Cabinet", "Log"]
    for address in ["/people", "/settings"] {
      tab.visit(address)
      expect tab.is_visible("Go to tonight")
    }
  })
}
