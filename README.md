# Contract Price Index Grid

Long contracts often raise their prices with an inflation index. This web page helps a lawyer to check them. It works out the price at each anniversary, finds what was billed incorrectly, and drafts a notice that shows its working. It has no server, so all that you enter, which is called the *book*, stays in your browser.

It's written in Stet, whose pages are experimental, and has been tried only in Chromium.

    stet run --watch    # serves it at http://127.0.0.1:8080, and needs Node 22.15 or later
    stet prove          # proves the claims
    stet test           # runs the tests, some of them in Chromium
    stet release        # writes the site to site/dist

## From an empty book to a notice

A shop's rent follows an index, with a cap of 5% a year, and the landlord forgot to raise it.

1. A first visit shows a made-up example. Press **Start with your own**, then **Begin with an index**, and then **Add index**. Type `CPI` as the Name and `2015 = 100` as the Base, and press **Save**.
2. Press **Paste a list**, enter these three lines, and press **Add the figures**.

       Jan 2021 100
       Jan 2022 107
       Jan 2023 108.07

3. Go to **Contracts**, press **Add contract**, fill in these fields, and press **Save**.

   | Field | Entry |
   |-|-|
   | Name | `Shop` |
   | First month | `Jan 2021` |
   | Term in years | `3` |
   | Starting price | `£1,000` |
   | Cap % | `5%` |
   | An increase above the cap is | carried over until it is used |

   The grid shows £1,000.00, £1,050.00 and £1,081.50. The index rose by 7% and then by 1%, so the 2% that the cap held back came a year later. Click £1,081.50, and its working ends with "£1,050.00 × 1.03 = £1,081.50."
4. Open **Invoices**. Type `Jan 2022` in From, `Dec 2023` in Up to, and `£1,000` in Each invoice was for, and press **Record**. The grid marks both years as underbilled, and says "£1,578.00 under".
5. Open **Notice**. The letter's last paragraph begins "Please pay £1,578.00 within 30 days." You can copy, download or print it. It's a draft, and not legal advice.

If an index is restarted, add its new base under **Index figures**, with the *link* that says what the same level is on each base. If the parties agreed a price, enter it in the contract's **Prices**. If the clause is unclear, **Two readings** shows what the usual doubts are worth, and sets a second *reading* of it beside the first.

## Limits that could cost you money or work

- The page can't tell which base a figure is on, so type each only on the base that it was published on.
- A link with no month isn't checked, so a slip in it gives a wrong price that's shown as final. "On the new base" starts at 100, and is checked only if the link's month is typed on that base.
- Across a link with no month, restated history counts as an earlier figure in placing "needed", which can then point to the wrong base. Give the link its month if you can.
- Paste a list has you tick that a changed figure is a correction. But pasting a month that only a newer base has needs no tick, though it can move a final price. The figure grid never asks for one.
- In the figure grid, a row that's pasted with its year at January's cell takes the year for a figure, and a column goes down the years. A bad entry is dropped when you leave it, the right arrow doesn't end an edit, and Tab outside an edit leaves the grid.
- Paste a list reads "2009-10" as October 2009, and not as a financial year. It takes lines that have a month and then its figure, set apart by spaces, a tab, a comma or a semicolon, with or without quotes. The month may be written as "Mar 2021", "March 2021", "2021 MAR", "2021-03", "3/2021" or "2021-03-01". It skips other lines, such as a heading, a quarter, a month that it has already read or a figure with a comma in it, and says how many.
- Changing how often a contract is invoiced converts neither its agreed prices nor its invoices.
- Invoices for months still to come are counted if you record them. One that isn't recorded isn't counted, so record 0 for one that was never sent.
- "Answer the second reading" is unticked when you leave the notice.
- Undo keeps 100 steps, and ends at a reload or at another tab's change. Delete doesn't ask first.

## What is proved, and what is only tested

A proof covers every input, and a test covers only those that it tries. The proofs run from a book's figures, terms and invoices to the sum that a notice asks for. They cover how each price is reached, including what a new base, a cap and a missing figure do to it.

Reading what's typed, removing invoices, saving, Undo, two tabs at once and all that the page shows are only tested. That includes whether each screen passes the right contract and reading to the calculation. site/src/model.tests compares generated books with a plain model, and page tests compare the screens with answers that were worked out by hand.

Most proofs say nothing of a calculation that stops with an error, as one would if a number overflowed. The limits on what can be typed or opened are checked at run time.

Each rule below is listed as proved or as only tested. If your contract differs from one of them, the page will give it the wrong price.

## The rules

### A clause

A clause has a *method*, which is from the last price unless you choose the starting price. It takes a *share* of the index's change, which is a whole percentage from 1 to 100, and adds a *margin* of −20 to 20 percentage points, to at most 6 decimal places. They're 100 and 0 unless you change them. From the starting price, a margin other than 0 is refused, and so is a cap whose excess carries for one year.

The rules here and under "An increase above the cap" are for a price that isn't agreed. These are proved:

- The index is read at each anniversary less the delay, across any links. The first change is measured from the base month, or from the start less the delay if there's none.
- From the last price, the change since the last anniversary's month is rounded once, to the clause's places, and the share of it to 6 places, each with a half going away from zero. Adding the margin gives the *adjusted change*, which is never below −100%. The last price is raised by that plus whatever was carried in, kept between the floor and the cap.
- From the starting price, the *index price* is the starting price × (1 + share × (the anniversary's figure ÷ the base month's figure − 1)), rounded only once. The price is that, kept between the last price raised by the floor and the last price raised by the cap, each to the cent.
- Each price is rounded to the cent, and half a cent goes up. To within that, none rises by more than the cap or by less than the floor.
- Each price is *built on* the last, and so on all that the last is built on. But from the starting price with no floor or cap, it's built only on the price that it's measured from.
- The index is never measured backward. If the base month isn't before the month that the first anniversary goes by, it's *too late*, and that reading has no price after the first year, even an agreed one.
- Otherwise, a year has no price only if a number is too large for it, or for a price that it's built on.
- A reading is worked out from its own clause and index, and its own contract's agreed prices and invoices. The list that the grid is drawn from has every contract, on its first reading.

So from the last price, a recovery after a floored fall is charged. With a floor of 0%, figures of 100, 95 and 100 take £1,000 to £1,052.60, while from the starting price it stays at £1,000.

These are only tested:

- A price or an index price over a trillion, or a change over a million percent, is shown as too large.
- The forms for a new contract and a second reading refuse a base month that's too late. A saved book that has one is kept, with a warning that names the contract, and such a file is opened only on request.
- The Index column has the index's own change, before the share and the margin.
- From the starting price, the rounding field is disabled, and percentages are only for show, to 2 places. Index is measured from the base figure in use. The others are percentages of the last price, and are blank if that's missing or too near zero.

### An increase above the cap

This *excess* is lost, carried over for one year, or carried over until it's used, as the clause says. These rules are all proved. From the last price:

- Each anniversary receives just what the one before carried over. That's nothing if the excess is lost, only that year's own excess if it carries for one year, and otherwise all that's held back.
- If it carries for one year, the new year's change goes first. With a 5% cap and rises of 8%, 5% and 0%, the 3% is lost.
- It's carried in percentage points, and isn't compounded. A fall in the index uses it up, and what a floor adds is never taken back.
- Over the term, the percentages applied add up to no more than the adjusted changes and whatever the floor added. The price can still end above the index. With a 5% cap, an index that rises 10% and then stays level takes £1,000 to £1,102.50.
- If the excess is lost, no price rises by more than that year's adjusted change, to within half a cent, unless the floor requires it.

From the starting price:

- If the excess carries, the price catches up as the cap allows.
- If it's lost, a price that the cap has lowered, and its anniversary's figure, replace the starting price and the base month's figure. One that just reaches the cap, or that the floor has raised, replaces nothing.
- A price is above the one that it's measured from only if the index is higher than it was then, or the floor requires it.

### Agreed prices

An agreed price belongs to the contract, so both readings use it. The first year can't have one, and nor can a year after 2199. These rules are proved:

- It's that year's price, whatever the index, the floor or the cap would give. It's final and never doubtful, even across a mistyped link.
- Later prices go on from it and from its anniversary's figure. From the starting price, those two replace the starting price and the base month's figure.
- It settles whatever was carried over to it, and has no excess of its own, though one that arises later still carries. Nothing before it affects a later price, or makes one provisional or doubtful. The one exception is an earlier figure that stands in for a later one that's missing.
- Entering, changing or removing one changes no earlier price, and nothing else that's saved for that contract. Removing one puts back every price, and the balance on final prices.
- It stays with its month, so Edit terms refuses a first month or a term that would leave it on no anniversary. The first month can still move by whole years.

The page can't know how much of an excess an agreement used. If the parties meant to keep one, enter it as later agreed prices.

These are only tested:

- Entering, changing or removing one is one step for Undo, even in a year that's too large. It's saved to the chosen contract and year, and removing it puts back the other sums too.
- The grid, Prices, the CSV's Status, the working and the notice say that it was agreed. Its Index and Applied are blank. Lost to cap has the percentage that the year before carried over, even if that's provisional or doubtful.
- A file that has one on no anniversary isn't opened.

### Bases and links

These rules are proved:

- Where a month has a figure on two bases, the older base's is used, even if it's typed later.
- If the figures and links are restated in exact proportion, on any number of bases, every price stays the same, whether it's final or provisional.
- Adding a new base changes no final price, whatever its link is and however its history was rounded. Nor does typing a figure for a month that had none, or restating a month that an older base has. Any of these can change a provisional price.
- A pasted list changes no figure on its base, apart from the corrections that it's given. If it would change another, none of it is added, and otherwise all of it is.

Typing over a figure or a link is a correction, and does change prices, even if the new figures are only the old ones restated and rounded again.

These are only tested:

- If a list would replace figures on its base, Paste a list names the earliest with both figures, and points to "Restart on a new base". It adds nothing until you tick that these are corrections. The tick clears if you change the list, or if another tab types a figure that the list would replace too.
- A table that's pasted in the figure grid with its years has to go on the rows for those years.

### Missing figures

These rules are proved:

- A price is *provisional* exactly when a figure that it's measured to or from is missing, or it's built on a provisional price.
- The latest earlier figure stands in for a missing one. If there's none, the change is taken as 0%, and any margin is still added.
- A difference from a provisional price is never counted as underbilled or overbilled, asked for in a notice, or counted as at stake between two readings.

These are only tested:

- A notice leaves out just the provisional years, even where a final one follows.
- Index figures asks only for the figures that some price still needs. An agreed anniversary's figure is needed if the next price is worked out.
- Across a link with a month, a figure is marked "needed" on the old base up to that month, and on the new one after it.
- Across a link with no month, it's marked on the old base if that has a later figure, and otherwise on the new one if that has an earlier figure. Failing both, each base has a row for it, and says that the page can't tell.

### Doubtful prices and held readings

A link is doubtful if it disagrees with a figure that's typed for its month. These rules are proved:

- A price is *doubtful* exactly when it's measured across a doubtful link, even to a figure that stands in, or is built on such a price. Its status is final or agreed exactly when it's neither doubtful nor provisional.
- A reading is *held* exactly while a recorded invoice is in a month when none is due, has no price, or has a doubtful one. So a doubtful price with no invoice holds nothing.
- A held reading has no totals, for a year or for the term. There's no sum at stake if either reading is held. If the first is, the contract has no notice, and no part in the header's totals.
- A hold changes no price, and no other contract's sums.

These are only tested:

- The right links are found to be doubtful.
- A doubtful price is marked in the grid, Prices, Invoices and Two readings, whether or not its reading is held. It has its own line on the charts, its working names the link, and a notice leaves that working out. The CSV's Status says "doubtful", or "provisional and doubtful".
- A held reading shows no verdict or sum. All its invoices are still listed and can be corrected, and Two readings still shows the gap between each year's prices.
- If the first reading is held, a warning says why, and no year is colored. In the CSV its sums are empty, and Note has the reason. If only the second is held, Two readings says why, and the notice leaves that reading out.

### Invoices and the notice

A price is for one invoice. A notice sets underbilling off against overbilling, and leaves out interest, tax and time limits on claims. These rules are proved:

- Invoices fall due from the first month, 1, 3, 6 or 12 months apart, and never after the term. Recording them changes just the months that the form counts.
- Each recorded invoice that has a price is checked once, against the price for its own year. Grouping like invoices into runs changes neither their number nor the balance.
- The header's totals add up the contracts that aren't held. Provisional amounts are netted only within a contract.
- Unless the first reading is held, a notice is drafted exactly when an invoice differs from a final price on that reading. Its last paragraph gives the balance, which is what was due less what was billed on final prices, and has the side that owes it pay.
- Once you choose a side under "We act for", the notice is on behalf of that side, and its last paragraph is worded for it, whoever owes. Correcting the terms, recording or removing a run of invoices, agreeing a price and swapping the readings all keep the side.

These are only tested:

- Until you choose, the side is "Whoever is out of pocket", which is the customer if it's owed money, and otherwise the supplier. A choice is saved with its contract, as one step for Undo.
- The rest of the notice is right, including each side's name, the clause's sentence, the working, the invoice lines, and the sums for provisional prices and for a second reading. So are each year's totals in the grid and the CSV.
- An amount is written out correctly, as in "£1,250.00". The claims about the notice use the same function for that as the code.

### Two readings

Readings *agree* on a term if their forms show the same for it, even in a disabled field. They also agree on the base month if one names the month that the other goes by with that field blank, and the second is then kept to the first's month. These rules are proved:

- Edit terms saves the first reading as it was typed, and changes the second on just the terms on which they agreed.
- It refuses only if a base month would be too late, an agreed price would be on no anniversary, or the second reading would have a floor above its cap, or terms that are refused from the starting price.
- The sum at stake is the difference in price, over the invoices whose price is final on both readings. It's called "less" or "more" the right way round.
- A swap keeps both readings and the invoices.

It's only tested that Edit terms is one step for Undo and says why it refuses, that editing the second reading never changes the first, and that the right readings are suggested, including the other method wherever that's allowed.

### The book

A book has one currency. Its years run from 1900 to 2199, and a term is at most 99 of them. It's proved that adding a contract or an index overwrites none, and that an index can't be deleted while either reading of a contract goes by it. These rules are only tested:

- A percentage may be typed as "4%". An amount may be typed as "£18,500", with the book's own sign in front, and a point before any pence or cents.
- The header saves or opens the whole book as a file. Older work opens with the defaults for any terms that it lacks, and follows today's rules.
- If what's saved in the browser can't be read, a warning offers that text as a download until the next change is saved. It says whether the page is showing the example, or the book that was open when another tab did the damage. The next change saves that book again, and a reload before then loses it.

## The code

In site/src, rules/ has the calculation and its claims, words/ the wording, charts/ the charts' geometry, and views/ the screens. state.stet holds what's saved. To follow a price through rules/, read terms.stet, review.stet and schedule.stet.

A test of one module is beside that module. A test that follows a rule across screens is at the top of site/src, in a file that's named for the rule, such as agreed.tests or two_tabs.tests. The tests share the books in fixtures/books.tests, and the steps in fixtures/page.tests. The spec functions and model.tests check the code, so they restate its rules on purpose.

The page uses Stet's look, data_table and its grid, dialog, menus, tabs, toasts, tooltips, shortcuts, uploads, icons and undo. Stet has no part for charts, so those are plain SVG. It leaves out these parts:

- It has no diff_view, since two readings differ in a few terms and in their prices, which a sentence and a table show better than marked-up text.
- It has no combobox, since each choice has only a few options, or is a list of years in order.
- It has no panes, since a contract opens under a grid that needs the whole width.
