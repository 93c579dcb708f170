# Contract Price Index Grid

A web page that applies each contract's inflation clause at every anniversary, finds what was billed incorrectly, and drafts a worked notice. It has no server, and what you enter stays in your browser. It's written in Stet, whose pages are experimental, and has been tried only in Chromium.

## Using it

A first visit shows an example, whose parties and figures are made up.

1. Under **Index figures**, add an index, and type or paste its monthly figures. A table that's pasted with its years has to go on the rows for those years. When it's restarted, add the new base with its link.
2. Under **Contracts**, add each contract with its method, base month, delay, share, margin, floor, cap and treatment of increases above the cap. A percentage may be typed as "4%", and an amount as "£18,500", with the book's own currency sign in front and a point before any pence or cents. Click a price in the grid to see its working. If the parties agreed an anniversary's price, enter it in the contract's **Prices**.
3. In a contract's **Invoices**, record what was billed. The grid marks each year that was underbilled or overbilled.
4. If the clause is unclear, **Two readings** shows what the usual doubts are worth, and sets any second reading beside the first.
5. **Notice** drafts a letter for either side, to copy, download or print. It's a draft, and not legal advice. Until you choose a side, "We act for" says "Whoever is out of pocket", which is the customer if it's owed money, and otherwise the supplier. A choice is saved with its contract, as one step for Undo.

The header has Undo, and saves or opens everything as a file. Delete doesn't ask, and Undo ends at a reload or at another tab's change. If what's saved in the browser can't be read, a warning offers that text as a download, until the next change is saved. It says what's shown meanwhile, which is the example, or the book that was open if another tab did the damage. The next change saves that book again, and a reload before then loses it.

    stet run --watch    # serves it at http://127.0.0.1:8080, and needs Node 22.15 or later
    stet prove          # proves the claims
    stet test           # runs the tests, some of them in Chromium
    stet release        # writes the site to site/dist

## Which base a figure goes on

The page can't tell which base a figure is on, so one that's typed on the wrong base gives a wrong price. Each goes only on the base that it was published on.

- Across a link with a month, a missing figure is marked "needed" on the old base up to that month, and on the new one after it.
- Across a link with no month, it's marked on both, with a row on each, and each says that the page can't tell. If the old base has a later figure, it's marked only there, and otherwise if the new one has an earlier figure, only there. Restated history counts as such a figure, so give the link its month if you can.
- If Paste a list would replace a figure on its base with a different one, it names the earliest such month with both figures, and says that figures on a new base belong under "Restart on a new base". It adds nothing until you tick that these are corrections. Changing the list clears the tick, and so does a figure that another tab types, if the list would replace that too.
- No tick is asked for a month that's empty on that base, even if a newer base has it, or for typing or pasting in the figure grid.

## The forms of clause

Each reading has a **method**, which is from the last price unless you choose the starting price. It has a **share** of the index's change, which is a whole percentage from 1 to 100, and a **margin** of −20 to 20 percentage points, to at most 6 decimal places. They're 100 and 0 unless you change them, and work that was saved without these terms opens with those defaults.

**From the last price,** the index's change since the last anniversary's month is rounded as the clause says. The share of that is taken to 6 decimal places, with a half going away from zero, and the margin is added. The result, never below −100%, takes the place of the index's change in every rule for the floor, the cap and carry-over. The Index column still has the index's own change.

**From the starting price:**

- An anniversary's *index price* is the starting price × (1 + share × (its figure ÷ the base month's figure − 1)), across any links. It's rounded only once, to the cent, so the rounding field is disabled.
- The price is the index price, kept between the last price raised by the floor and the last price raised by the cap, each to the cent.
- If the excess carries until it's used, the price catches up as the cap allows. If it's lost, a price that the cap has lowered, and that anniversary's figure, replace the starting price and the base month's figure from then on.
- With a floor or a cap, each price is built on the last. With neither, it's built on no other anniversary, so only its own two figures can make it provisional, doubtful or too large. A final price can then follow a provisional one, and a notice leaves out just the provisional years.
- A margin other than 0, or a cap whose excess carries for one year, is refused.
- Percentages are only for show, to 2 places. Index is measured from the base figure in use. Applied, and what's carried over or lost, are percentages of the last price. They're left blank if there's no last price, or it's too near zero to take a percentage of.

Two readings suggests the other method wherever that's allowed.

## Agreed prices

In a contract's Prices, you can enter, change or remove an agreed price at any anniversary, each as one step for Undo. It's typed like the starting price, and belongs to the contract, so both readings use it. The first year can't have one, and nor can a year after 2199, as with invoices.

- It's that year's price, whatever the index, the floor or the cap would give. It's final and never doubtful, and later prices go on from it. A reading whose base month is too late still has no price after the first year.
- **From the last price,** the next anniversary raises it as usual, measuring the index from the agreed anniversary's figure.
- **From the starting price,** it and that anniversary's figure replace the starting price and the base month's figure, with nothing left to catch up.
- **On every clause, it settles whatever was carried over to it,** and has no excess of its own. No later price is built on anything before it, so a missing figure, a doubtful link or a number that's too large doesn't reach past it. An excess that arises after it still carries. Work that's already saved follows this too.
- The grid and the CSV's Status say "agreed", and its Index and Applied are blank. It has nothing carried over, and Lost to cap has the percentage that the year before carried over, even if that's provisional or doubtful. The working and the notice say that it was agreed.
- Index figures asks only for figures that some price still needs. An agreed anniversary's figure is needed if the next price is worked out.
- Edit terms refuses, and says why, a first month or a term that would leave an agreed price on no anniversary. An agreed price stays with its month, so the first month can move by whole years. A file that has one on no anniversary isn't opened.

The page can't know how much of an excess an agreement used. So if the parties meant to keep one, it has to be entered as later agreed prices.

## Doubtful prices

A price is *doubtful* if it's measured across a link that disagrees with a figure typed for the link's month, or is built on such a price. That includes a provisional price whose stand-in figure is across the link.

It's marked "doubtful" in the grid, Prices, Invoices and Two readings, whether or not its reading is held, and has its own line on the charts. Its working names the link. The CSV's Status says "doubtful", or "provisional and doubtful". The mark itself holds no reading.

## When a reading is held

A reading is *held* while any recorded invoice is in a month when none is due, has no price, or has a doubtful one.

- A held reading keeps its prices, and Two readings still shows the gap between each year's two. It gives no verdict, and no sum underbilled, overbilled or at stake. All its invoices are listed, and can be corrected.
- If the first reading is held, the contract has no notice, no colored years and no part in the header's totals, and a warning says why. In the CSV its sums are empty, and the Note column has the reason.
- A doubtful price that no invoice rests on, such as one before an agreed price, holds nothing, and the notice leaves out its working.
- If only the second is held, Two readings says why, and the notice leaves that reading out.

## Correcting a contract that has two readings

Edit terms changes both readings on each term on which they agreed, as one step for Undo, and leaves the second's other terms. It refuses, and says why, if that would give the second a floor above its cap, a late base month, or terms that are refused from the starting price. Editing the second never changes the first.

Readings agree on a term if their forms show the same for it, even in a field that's disabled. They also agree on the base month if one names the month that the other goes by with that field blank, and the second is then kept to the first's month.

## The rules, and what's proved

The proofs run from a book's figures, terms and invoices to the sum that a notice asks for. They don't cover how those are typed in, or what the page draws. Most say nothing of a calculation that stops with an error, as one would if a number overflowed. The limits on what can be typed or opened, including the terms that are refused from the starting price and a file's agreed prices, are checked at run time.

**Restating an index on a new base never changes a price,** on any form of clause.
- If the figures and links are restated in exact proportion, on any number of bases, every price stays the same, whether it's final or provisional. Figures that are rounded again and typed over the old ones aren't in exact proportion, and can change a price.
- Adding a new base changes no final price, whatever its link is and however the history on it was rounded. Nor does typing a figure for a month that had none, or restating a month that an older base has. Any of these can change a provisional price.
- The older base's figure is the one that's used. So typing one there, for a month that only a newer base had, can change a final price.
- A pasted list changes no figure on its base, apart from the corrections that it's given. If it would change another, none of it is added, and otherwise all of it is. That the dialog gives it just those that were ticked is only tested.

**An agreed price is that year's price, and is final,** on any reading whose base month isn't too late.
- Nothing before it affects any price after it, or whether that's provisional: not the starting price, an earlier agreed price or an earlier figure, and so nothing that a cap held back. The one exception is an earlier figure that stands in for a later one that's missing.
- An invoice in that year never holds the reading because of a link, even a mistyped one, and a doubtful price before it makes none after it doubtful.
- Entering, changing or removing one changes nothing else that's saved for that contract, and no earlier price. Each contract's prices come from its own terms.
- Removing one puts back every price, and the balance that's owed on final prices.
- A change of terms that would leave one on no anniversary is refused.

Where the next three rules say how a price is reached, they mean one that isn't agreed.

**An increase held back by a cap returns later only if the contract says so.**
- From the last price, each anniversary receives just what the one before it carried over. That's nothing if the clause says it's lost, only that year's own excess if it carries for one year, and all that's held back if it carries until it's used. An agreed price passes on nothing.
- From the last price, the *adjusted* change is the share of the index's change, with the margin added. The percentage applied is that plus what was carried in, kept between the floor and the cap. Over the term, the percentages applied add up to no more than the adjusted changes and whatever the floor added. The price itself can still end above the index, and a rise that's agreed isn't counted.
- From the last price, if the excess is lost, no price rises by more than that year's adjusted change, to within half a cent, unless the floor requires it.
- From the starting price, an index price goes from the latest price that was agreed, or that the cap lowered if the excess is lost, and otherwise from the starting price. A price is above that one only if the index is higher than it was then, or the floor requires it.
- On either method, to within half a cent, no price rises by more than the cap or by less than the floor.

**A missing figure makes the price provisional, along with every later price built on it.**
- A price is provisional exactly when a figure is missing for it, or for an earlier price since the last agreed one. From the starting price, with no floor or cap, only two figures count: its own, and the one that it's measured from.
- A difference from a provisional price is never counted as underbilled or overbilled, asked for in a notice, or counted as at stake between two readings.

**Each price follows its clause.**
- From the last price, the change is measured between the clause's two months for that anniversary, across any links, and is rounded once to the clause's places. The share and the margin are as set out above, and with their defaults they leave the change as it is. The price is the last one raised by the percentage applied, to the nearest cent.
- From the starting price, the index price is the formula above, rounded once. A price is above its index price only where the floor requires it, and below it only where the cap does.
- The index is never measured backward: the order of the two months is checked at every anniversary. A year has no price only if the base month is too late, or a number is too large for it or for a price that it's built on.
- A reading is worked out from its own clause, its own index, and that contract's agreed prices and invoices. The list that the grid is drawn from has every contract, on its first reading.

**A doubtful price never has the status of a final one.**
- A price's status is doubtful exactly when it's measured across a doubtful link or built on a price that is, and final or agreed exactly when it's neither that nor provisional.
- It's only tested that the right links are found to be doubtful, that each screen, chart and the CSV show this status, and that the working names those links.

**No sum comes from a held reading.**
- A reading has no totals, whether for a year or for the whole term, exactly when it's held. The sum at stake is left out exactly when either reading is held, and there's no notice while the first is.
- Whether a link disagrees with its month's figures is only tested. A link with no month isn't checked at all, so a slip in one holds nothing.
- A hold changes no price. Nor does it change another contract's sums, which come from that contract's own terms, index and invoices.

**The sums that go out are the right ones.**
- Each recorded invoice that has a price is checked once, against the price for its own year.
- The header's totals add up the contracts that aren't held. Provisional amounts are netted only within a contract.
- Unless the first reading is held, a notice is drafted exactly when an invoice differs from a final price on the first reading. Its last paragraph gives the balance, which is what was due less what was billed on final prices, and has the side that owes it pay. Which party's name goes with each side is only tested.
- Once a contract has a side, its notice is on behalf of that side, and its last paragraph is worded for that side, whoever owes. Correcting the terms, recording or removing a run of invoices, agreeing a price and swapping the readings all keep the side. That the field saves it, and that it lasts through reloads and files, is only tested.
- The sum at stake between two readings is the difference in price, over the invoices whose price is final on both. It's called "less" or "more" the right way round.

**Correcting the first reading never makes the readings differ on a term on which they agreed.**
- The second keeps each term on which they differed, and the first is saved as it was typed.
- A correction is refused only if a base month would be too late, an agreed price would be on no anniversary, or the second reading would be a clause that isn't allowed. That's one with a floor above its cap, or with terms that are refused from the starting price.

It's also proved that adding a contract or an index overwrites none, that an index can't be deleted while either reading of a contract goes by it, that a swap keeps both readings and the invoices, and that recording invoices changes just the months that the form counts. Those are the first months of the term's periods, which are 1, 3, 6 or 12 months apart, so none is after the term.

## What's only tested

- How an amount is written out, as in "£1,250.00". The claims about the notice use the same function as the code.
- The rest of the notice: who it's to, who it's on behalf of until a side is chosen, its summary, its working, its invoice lines, the sums that it gives for provisional prices and for a second reading, and that it leaves out a doubtful price and a second reading that's held.
- The percentages that are shown from the starting price, the clause's sentence, and that work saved before a clause had a method, a share or a margin, or before a price could be agreed, opens with the same prices and sums.
- How an agreed price is marked and worded, what's shown as carried over or lost beside it, that the form saves it to the right contract and year, and that removing it puts back each of the other sums.
- Each year's totals in the grid and the CSV, which reason is given for a hold, that the list of invoices shows no sum for a held reading, which figures are asked for and on which bases, and which second readings are suggested.
- That the forms for a new contract and for a second reading refuse a late base month, that editing the second reading leaves the first, and that a file with a late base month is only opened on request. If one does get in, it's proved to give no price after the first year.
- Reading typed and pasted text, with or without a sign, removing invoices, saving, the warning about unreadable work and its download, Undo, two tabs at once, the charts, and all that the page shows, including that each view passes the right contract and reading to the calculation.

site/src/model.tests compares generated books with a plain model, as far as the totals that are printed in the notice and the CSV. Page tests read the figures back, and compare them with answers that were worked out by hand.

## Where the brief is silent

A contract that says otherwise on one of these points will get the wrong price.

- From the last price, a recovery after a floored fall is charged. With a floor of 0%, an index of 100, 95 and 100 takes £1,000 to £1,052.60. From the starting price, it stays at £1,000.
- With no base month, the first change is measured from the start less the delay.
- A base month has to be before the month that the first anniversary goes by, on both readings. A saved book that breaks this is kept, so that no work is lost. The page names the contract, and that reading gives no price after the first year until it's corrected.
- From the last price, the change is rounded once, to the places that the clause gives, with a half going away from zero. Each price is rounded to the cent.
- From the last price, what's carried over is in percentage points, even where that takes a price past the index. With a 5% cap, and an index that rises 10% and then stays level, £1,000 ends at £1,102.50, and not £1,100.
- When an excess carries for one year, the new year's change goes first. With a 5% cap and rises of 8%, 5% and 0%, the 3% is lost.
- From the last price, what's carried over isn't compounded. It's added to the next change before the floor and the cap apply, so a fall in the index uses it up. What a floor adds is never taken back.
- Where a month has a figure on two bases, the older base's is used, even if it's typed later, so that can move a final price. Typing over a figure or a link is a correction, and does change prices.
- From the starting price, a price that just reaches the cap hasn't been lowered by it, so it replaces nothing, and nor does one that the floor has raised. Half a cent goes up.
- For a provisional price, the latest earlier figure stands in. If there's none, the change is taken as 0%, and any margin is still added.
- A price is for one invoice, and invoices fall due from the first month. One that hasn't been recorded isn't counted, so record 0 for one that was never sent.
- A notice sets underbilling off against overbilling. It leaves out interest, tax and time limits on claims.
- There's one currency for all the contracts. Years run from 1900 to 2199, and a term is at most 99 of them. A price or an index price over a trillion, or a change over a million percent, is shown as too large, as is every price that's built on it. An agreed price can be entered for such a year too.

## The code

In site/src, rules/ has the calculation and its claims, words/ the working and the notice, charts/ the charts' geometry, and views/ the screens. state.stet holds what's saved.

The page uses Stet's look, data_table and its grid, dialog, menus, tabs, toasts, tooltips, shortcuts, uploads, icons and undo. It leaves out these parts:
- diff_view, since two readings differ in a few terms and in their prices, which a sentence and a table show better than marked-up text.
- combobox, since each choice has only a few options, or is a list of years in order.
- panes, since a contract opens under a grid that needs the whole width.

Stet has no part for charts, so those are plain SVG.
