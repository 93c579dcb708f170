// The worked example in README.md, step by step. Change the two together.
import test_tabs { css, open_tab }
import ./fixtures/page { prices, request, type_invoices, type_list }

with test_tabs

test "the README's example leads from an empty book to a notice" {
  tab = open_tab("/")
  tab.click("Start with your own")
  tab.click("Begin with an index")
  tab.click("Add index")
  tab.type("Name", "CPI")
  tab.type("Base", "2015 = 100")
  tab.click("Save")

  type_list(tab, "2015 = 100", "Jan 2021 100\nJan 2022 107\nJan 2023 108.07")
  tab.click("Add the figures")

  tab.click("Contracts")
  tab.click("Add contract")
  tab.type("Name", "Shop")
  tab.type("First month", "Jan 2021")
  tab.type("Term in years", "3")
  tab.type("Starting price", "£1,000")
  tab.type("Cap %", "5%")
  tab.type("An increase above the cap is", "carried over until it is used")
  tab.click("Save")
  expect prices(tab, 1) == ["£1,000.00", "£1,050.00", "£1,081.50"]
  tab.click(css("[data-cell='1-2023']"))
  expect tab.texts(css(".working dd")).last() == "£1,050.00 × 1.03 = £1,081.50."

  tab.click("Invoices")
  type_invoices(tab, "Jan 2022", "Dec 2023", "£1,000")
  tab.click("Record")
  expect tab.texts(css(".price.under .amount")) == ["£1,050.00", "£1,081.50"]
  expect tab.texts(css(".price-grid .verdict")) == ["£1,578.00 under"]

  tab.click("Notice")
  expect request(tab).starts_with("Please pay £1,578.00 within 30 days.")
}
