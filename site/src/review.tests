import test_tabs { css, open_tab }
import ./steps { is_stamped, open_mended, open_part }

with test_tabs

test "a draft can't be issued, and the review shows what the patch changed" {
  set_time_limit(2m)
  tab = open_tab("/")
  tab.click("Review and issue")
  expect tab.is_disabled("Issue")
    and tab.is_visible("It can’t be issued with 2 problems unresolved.")
  expect tab.texts(css("dialog del")).join(" ").contains("Roof Garden")
  expect tab.texts(css("dialog del")).join(" ").contains("Outdoors, for 25.")
  expect tab.texts(css("dialog ins")).join(" ").contains("02:30")
}

test "the list of problems leads to each one, and then the license can be issued" {
  set_time_limit(2m)
  tab = open_tab("/")
  tab.click("2 problems")
  expect tab.texts(css(".problem b")) == ["P2 · Live music", "9 · Parapet"]
  tab.click(css(".problem b", text: "9 · Parapet"))
  expect tab.value("Title") == "Parapet"
  tab.click("Delete condition 9")
  tab.click("1 problem")
  tab.click(css(".problem"))
  tab.click("Trim the hours")
  expect tab.is_visible("No conflicts") and not is_stamped(tab) and tab.count(css(".dated")) == 0

  for target in ["Review and issue", "Issue", "Review and issue"] { tab.click(target) }
  expect tab.is_disabled("Issue")
  tab.click("Close")
  expect tab.count(css(".dated")) == 1

  // A sound change takes the date off, but doesn't bring the stamp back.
  tab.type("Until, line 2", "01:00")
  expect tab.count(css(".dated")) == 0 and not is_stamped(tab)
}

test "the review doesn't say No changes of a stop that shows only on the certificate" {
  set_time_limit(2m)
  tab = open_mended()
  steps.issue(tab)
  open_part(tab, "Premises")
  tab.type("Supervisor", "Marguerite Okafor.")
  expect tab.count(css(".dated")) == 0
  tab.click("Review and issue")
  expect tab.has_text(css("dialog"), "has a small change") and not tab.is_disabled("Issue")
  expect not tab.has_text(css("dialog"), "No changes")
}

test "blank particulars bring no stamp, but are named and stop the issue" {
  set_time_limit(2m)
  tab = open_mended()
  open_part(tab, "Premises")
  tab.type("License number", "")
  tab.type("Address", " ")
  expect not is_stamped(tab)
  tab.click("Review and issue")
  expect tab.is_disabled("Issue")
  expect tab.texts(css("dialog .alert"))
    == ["It can’t be issued without an address and a license number."]

  tab.click("Close")
  tab.type("License number", "TOL/1")
  tab.type("Address", "1 Quay")
  tab.type("Supervisor", "")
  steps.issue(tab)
  expect tab.count(css(".dated")) == 1
}

test "a wholly blank license can't be issued" {
  set_time_limit(2m)
  tab = open_tab("/")
  for target in ["File", "Start a blank license", "Replace"] { tab.click(target) }
  expect not is_stamped(tab)
  tab.click("Review and issue")
  expect tab.is_disabled("Issue")
  expect tab.texts(css("dialog .alert")) == [
    "It can’t be issued without a venue, an address, a license holder, a license number and a permitted activity.",
  ]
}
