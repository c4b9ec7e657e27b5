// Steps on the page that several files' scenes take.
import test_tabs { BrowserTab, css, role }

pub fn sign_in_by_form(tab: BrowserTab, name: Str, password: Str) {
  tab.type("Email", "{name}@example.com")
  tab.type("Password", password)
  tab.click(role(:button, "Sign in"))
}

// Picks something from a person's menu, on the list of people.
pub fn choose_for(office: BrowserTab, name: Str, choice: Str) {
  office.click("Change {name}@example.com")
  office.click(choice)
}

pub fn type_frost(tab: BrowserTab, label: Str, month: Str, day: Str) {
  tab.type("{label}: month", month)
  tab.type("{label}: day", day)
}

// Where a shape is on the chart, in days: "130+39" starts on day 130 and lasts for 39.
pub fn drawn(tab: BrowserTab, selector: Str) -> Text {
  "{tab.attribute(css(selector), "x") else "?"}+{tab.attribute(css(selector), "width") else "?"}"
}
