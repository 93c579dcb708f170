# Reviews

## 9 January 2027, at 89df0e3

**I found no bug.**

### What I tried

All of it was on the built page, in Chromium.

- **Prices and sums.** I compared the CSV of 2,000 generated contracts with a model in exact fractions, written from README.md. They had both methods, every kind of cap, agreed prices, missing figures, up to three bases and mistyped links. All 12,904 rows agreed on price, status, sums and holds.
- **Typing and pasting.** Amounts with and without a sign, in English, German, French and Swedish browsers; 300 figures in a row; tables that are too wide, too long or have a bad cell; markup and a formula in a name; 1900, 2199, and prices of 0 and a trillion.
- **Doing things twice, and getting work back.** Double clicks; changing, removing and undoing an agreed price; starting empty and opening a saved file; a file that's cut short or has a contract twice; full storage; printing; and Edit terms while another tab removes a price, an invoice, a reading or an index, or replaces the book.
- **Size.** With 100 contracts of 99 years and 43,200 invoices, the page opened in a second, and no step that I timed took longer. The minutes in the last ticket's note came from a test session, and I saw nothing like them.

### For the owner to decide

Each of these could hurt a user, but could also be what you want. Unless it says otherwise, the contract starts in January 2021 at £1,000 a month for 4 years and goes from the last price, and the January figures are 100, 110, 115.5 and 117.81.

1. **An agreed price can have the same excess charged twice.** The figures are 100, 110, 110 and 110, and a cap of 5% carries until it's used, so 2023 and 2024 are both £1,102.50. Agree that same £1,102.50 for 2023, and 2024 becomes £1,157.63. On 12 invoices of £1,102.50, the notice then asks for £661.56. That's the ticket's rule, but parties who agreed that price have probably used the excess.
2. **A link with no month is never checked.** January 2024 is 102 on a new base, whose link is typed as 151.5 for 115.5, with the month left blank as the form advises for a year's average. On 12 correct invoices of £1,178.10, the notice asks for £4,406.04, with no warning.
3. **A doubtful price looks final until an invoice rests on it.** Give that link the month January 2023, and record no invoice for 2024. The grid has £1,545.27 for 2024 with no mark, and the CSV has "final" with no note. Only Index figures warns, so someone who's looking up next year's price won't see it.
4. **A row that's pasted with its year at January's cell takes the year for a figure.** Click January 2022, and paste the cells 2022, 110, 110.4 and 110.9. January becomes 2022.0, and each figure goes in a month late. On 12 correct invoices of £1,100, the notice asks for £229,440.00. A full year's row is refused, but only because it doesn't fit.
5. **An excess that carries for one year is lost at an agreed price,** where the ticket says that it goes on. With such a cap of 5% and £1,060 agreed for 2023, 2024 is £1,081.20. By the ticket's words it would be £1,113.00.
6. **A missing figure reaches past an agreed price** if the cap carries until it's used. With such a cap of 5%, January 2022 missing and £1,150 agreed for 2023, 2024 is only provisionally £1,173.00. So 12 invoices of £1,000 get no notice, though at least £2,076.00 is owed whatever the figure is.
7. **Changing how often it's invoiced leaves an agreed price as it was.** Agree £1,040 for 2022, and change the contract to quarterly at £3,000. The prices become £3,000.00, £1,040.00 and £1,092.00 a quarter, with no warning.
8. **Undo keeps only 100 steps,** which README.md doesn't say, and each figure is one. Delete a contract and type 100 figures, and the contract can't be brought back.
9. **Tab on a cell that isn't being edited leaves the figure grid.** So to skip a month while typing a year's figures sends the rest nowhere.

Two rules that you've already kept can still hurt. With a floor of 0%, figures of 100, 95 and 100 take £1,000 to £1,052.60. And a figure that's typed later on an older base moves a final price without a word: 117.9 there for January 2024, beside 102 on the new base, moved £1,178.10 to £1,179.02.

## 9 January 2027, at 0c2168d

**I found no bug.** This review looked where the one above didn't, and its points still stand.

### What I tried

All of it was on the released page, in Chromium.

- **The notice and Two readings.** I generated 800 contracts with two readings each, over both methods, every kind of cap, agreed prices, missing figures and up to three bases, and compared the page with a model in exact fractions. It agreed on both readings' prices, the sum at stake and the months marked "needed". In the 785 notices, it agreed on the invoice lines, the provisional sums and their months, the second reading's sum, and who pays. All 5,699 sums in their working come out as printed.
- **Older work.** Work that was saved by the builds at 472a2d2, 562daee and 7efb9e3 opens with the same grid and totals, from the browser and from a file. A tab that's still on the release of 7efb9e3 can't erase an agreed price, and says that it couldn't save.
- **Typing and pasting.** 30 lists in Paste a list, and 29 odd entries in Edit terms; reopening and saving figures, links and terms in a German browser; leaving a cell in the middle of an edit; Undo in the grid and in a dialog; a half-typed agreed price with another year chosen; and typing a figure by touch at a phone's width.
- **Tabs and size.** Two tabs in one figure grid, an index deleted under an open form, a frozen tab, and Back; sorting 60 contracts; and an index from 1913 under 100 contracts of 99 years, where no step took more than about a second.

### For the owner to decide

Each of these could hurt a user, but could also be what you want. The contract and the figures are those of the review above, unless it says otherwise.

1. **"Needed" can point to the wrong base.** The old base has only January 2021, and a new one is linked as 115.5 = 100 with no month. January 2022 is then marked "needed" on the new base, and the old one has no row for 2022. Type the published 110 where it's asked for, and 12 correct invoices of £1,100 show £2,046.00 underbilled, on a final price.
2. **A link's "On the new base" starts at 100, and may never be checked.** January 2023 is 115.5 on the old base and 105 on the new, and January 2024 is 107.1 on the new. Type the link's month, which fills in the 115.5, and save with the 100 that's already there. Unless January 2023 is typed on the new base too, nothing is doubtful, and the notice asks for £706.92 on 12 correct invoices of £1,178.10.
3. **"We act for" is forgotten on leaving the notice.** With 12 invoices of £1,200 in 2022, choose the supplier, look at Prices, and come back. The notice is now on behalf of the customer, and demands £1,200.00 from the lawyer's own client.
4. **Restated figures that are pasted into the old base change final prices.** Paste "Jan 2023 100" and "Jan 2024 102" there. The dialog says only that 2 will be replaced, and on correct invoices for 2023 and 2024, the notice asks for £3,756.96 back. If the whole history is restated, as 86.6, 95.2, 100 and 102, its rounding still moves £1,100.00 to £1,099.30, as README.md warns.
5. **A notice asks for invoices that haven't fallen due.** A contract starts in December 2025, and the December figures are 100 and 110. In January 2027, record £1,000 from December 2026 up to November 2027. The notice says that it has checked 12 invoices, and asks for £1,200.00, of which £1,000.00 is for months still to come.
6. **Changing quarterly to monthly holds nothing.** Record 2022's four correct invoices of £3,300 on a quarterly contract at £3,000, and change it to monthly at £1,000. Each is taken for one month's invoice, and the notice asks for £8,800.00 back.
7. **A column of months that's pasted in the figure grid goes down the years.** Paste 110, 110.4 and 110.9 as a column at January 2022, and they replace the Januaries of 2023 and 2024. The grid says "Changed 2 cells", and 12 correct invoices of £1,155 in 2023 show £612.48 overbilled.
8. **Two slips in the figure grid get no warning.** Type "111,5" over January 2022 and click Contracts: the correction is dropped, and 110 stays. Type 110, press the right arrow as in a spreadsheet, and type 110.4: January becomes 110110.4.
9. **Paste a list reads a financial year as a month,** from 2000-01 to 2011-12. Given "2009-10 215.8" and then "Oct 2009 216.0", October gets the year's 215.8, and its own line is skipped.
