import test_tabs { css }
import server/scenarios
import ./main { play }
import ./scene { small_company }

with scenarios

const entries = ".changes tbody tr:has(small)"

test "a warning that's edited away leaves the old date, and who changed it" with test_tabs {
  play(() => {
    firm = small_company("2027-01-09")
    address = "/fleet/{firm.add_trailer_due("L", "Osaka", "Tokyo", "2027-01-10")}"
    office = firm.manager.open_tab(address)
    expect office.is_visible("1 day late")
    office.click("Edit")
    office.type("Inspection date", "2028-01-10")
    office.click("Save")
    expect office.is_visible("364 days to spare")

    tab = firm.dispatcher("ann", "Osaka").open_tab(address)
    expect tab.texts(css(entries)) == [
      "Jan 9, 2027, 6:00 PM by Fleet manager Edited Inspection date: Jan 10, 2027 → Jan 10, 2028",
    ]
  })
}
