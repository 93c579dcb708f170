# Contract Price Index Grid

A web page that applies each contract's inflation clause at every anniversary, finds what was billed incorrectly, and drafts a worked notice. It has no server, and what you enter stays in your browser. It's written in Stet, whose pages are experimental, and has been tried only in Chromium.

## Questions for the owner

The brief doesn't settle these, and each can change what somebody pays or keeps.

1. **Should a carried increase be able to take a price past the index?** It's carried in percentage points. With a 5% cap, and an index that rises 10% and then stays level, £1,000 ends at £1,102.50, where with no cap it would be £1,100. Carrying it as a ratio would give £1,100, to within rounding.
2. **Should a recovery be charged after a floor has blocked the fall?** With a floor of 0%, an index of 100, 95 and 100 takes £1,000 to £1,052.60. Working each price from the base month would leave it at £1,000.
3. **When an excess carries for one year, which is used first?** Now it's the new year's change. With a 5% cap and rises of 8%, 5% and 0%, the 3% is lost. If the carried 3% went first, the third year would get 3%.
4. **Should a figure that's typed on an older base replace one on a newer base?** It does, without a warning, so rounding can move a final price, as from £525.30 to £525.45.
5. **Should a link that disagrees with its month's figures hold back a notice?** Only the Index figures screen points it out, and the prices across it are still final.
6. **Should a second reading follow changes to the first?** It's a whole copy, so correcting the first's cap makes the cap one more difference between them.
7. **What should be done with an invoice in a month when none is due,** as after a change of start, term or period? Now the contract gets a warning, and no notice or verdict until that's put right. Its other totals, and the CSV's, still count such an invoice if it's within the term.
8. **Should Delete ask first?** It doesn't, and Undo ends at a reload or at another tab's change.
9. **Should the page offer saved work that it can't read?** It shows the example with a warning, and keeps the text in the browser's storage, where only a programmer could get it.

## Using it

A first visit shows an example, whose parties and figures are made up.

1. Under **Index figures**, add an index, and type or paste its monthly figures. A table that's pasted with its years has to go on the rows for those years. When it's restarted, add the new base with its link.
2. Under **Contracts**, add each contract with its base month, delay, floor, cap and treatment of increases above the cap. Click a price in the grid to see its working.
3. In a contract's **Invoices**, record what was billed. The grid marks each year that was underbilled or overbilled.
4. If the clause is unclear, **Two readings** shows what the usual doubts are worth, and sets any second reading beside the first.
5. **Notice** drafts a letter for either side, to copy, download or print. It's a draft, and not legal advice.

The header has Undo, and saves or opens everything as a file.

    stet run --watch    # serves it at http://127.0.0.1:8080, and needs Node 22.15 or later
    stet prove          # proves the claims
    stet test           # runs the tests, some of them in Chromium
    stet release        # writes the site to site/dist

## The rules, and what's proved

The proofs run from a book's figures, terms and invoices to the sum that a notice asks for. They don't cover how those are typed in, or what the page draws. Most say nothing of a call that panics, as one would if a number overflowed. The limits on what can be typed or opened are checked at run time.

**Restating an index on a new base never changes a price.**
- If the figures and links are restated in exact proportion, on any number of bases, every price stays the same, whether it's final or provisional. Figures that are rounded again and typed over the old ones aren't in exact proportion, and can change a price.
- Adding a new base changes no final price, whatever its link is and however the history on it was rounded. Nor does typing a figure for a month that no base has, or that an older base has. One for a month that only a newer base has can change a final price. A provisional price can change, since that may bring its missing figure.

**An increase held back by a cap returns later only if the contract says so.**
- Each anniversary receives just what the one before it carried over. That's nothing if the clause says it's lost, only that year's own excess if it carries for one year, and all that's held back if it carries until it's used.
- The percentage applied is the index's change plus what was carried in, kept between the floor and the cap.
- The percentages applied never add up to more than the index and the floor gave. That's a sum of percentages, and the price itself can end above the index (question 1).
- To within half a cent, no price rises by more than the cap or by less than the floor. If the excess is lost, none rises by more than that year's change in the index, unless the floor requires it.

**A missing figure makes the price provisional, along with every later price built on it.**
- A price is provisional exactly when a figure is missing for it, or for an earlier price of that contract.
- A difference from a provisional price is never counted as underbilled or overbilled, asked for in a notice, or counted as at stake between two readings.

**Each price follows its clause.**
- The change is measured between the clause's two months for that anniversary, across any links, and is rounded once to the clause's places. The price is the last one raised by the percentage applied, to the nearest cent.
- The index is never measured backward: the order of the two months is checked at every anniversary. The prices stop short of the term only at a base month that's too late, or a number that's too large.
- A reading is worked out from its own clause, its own index and that contract's invoices. The list that the grid is drawn from has every contract, on its first reading.

**The sums that go out are the right ones.**
- Each recorded invoice that has a price is checked once, against the price for its own year.
- There's no notice while any recorded invoice has no price, or is in a month when none is due.
- Otherwise one is drafted exactly when an invoice differs from a final price on the first reading. Its last paragraph has the side that owes pay what was due less what was billed, over the invoices with final prices.
- The sum at stake between two readings is the difference in price, over the invoices whose price is final on both. It's called "less" or "more" the right way round.

It's also proved that adding a contract or an index overwrites none, that an index can't be deleted while either reading of a contract goes by it, that a swap keeps both readings and the invoices, and that recording invoices changes just the months that the form counts.

## What's only tested

- How an amount is written out, as in "£1,250.00". The claims about the notice use the same function as the code.
- The rest of the notice: its summary, its working, its invoice lines, and the sums that it gives for provisional prices and for a second reading.
- Each year's totals in the grid and the CSV, the totals over all the contracts, the warning that they can't be relied on, which figures are asked for, and which second readings are suggested.
- That the forms refuse a late base month on either reading, and that a file with one is only opened on request. If one does get in, it's proved to give no price after the first year.
- Which months the form for invoices counts, reading typed and pasted text, saving, Undo, two tabs at once, the charts, and all that the page shows, including that each view passes the right contract and reading to the calculation.

site/src/model.tests compares generated books with a plain model, as far as the totals that are printed in the notice and the CSV. Page tests read the figures back, and compare them with answers that were worked out by hand.

## Where the brief is silent

A contract that says otherwise on one of these points will get the wrong price.

- Each price is the last one, raised by the index's change since the last anniversary's month. It isn't worked afresh from the starting price.
- With no base month, the first change is measured from the start less the delay.
- A base month has to be before the month that the first anniversary goes by, on both readings. A saved book that breaks this is kept, so that no work is lost. The page names the contract, and that reading gives no price after the first year until it's corrected.
- The change is rounded once, to the places that the clause gives, with a half going away from zero. Each price is rounded to the cent.
- What's carried over is in percentage points, and isn't compounded. It's added to the next change before the floor and the cap apply, so a fall in the index uses it up. What a floor adds is never taken back.
- Where a month has a figure on two bases, the older base's is used. Typing over a figure or a link is a correction, and does change prices.
- For a provisional price, the latest earlier figure stands in. If there's none, the change is taken as 0%.
- A price is for one invoice, and invoices fall due from the first month. One that hasn't been recorded isn't counted, so record 0 for one that was never sent.
- A notice sets underbilling off against overbilling. It leaves out interest, tax and time limits on claims.
- There's one currency for all the contracts. Years run from 1900 to 2199, and a term is at most 99 of them. A price over a trillion, or a change over a million percent, is shown as too large.

## The code

In site/src, rules/ has the calculation and its claims, words/ the working and the notice, charts/ the charts' geometry, and views/ the screens. state.stet holds what's saved.

The page uses Stet's look, data_table and its grid, dialog, menus, tabs, toasts, tooltips, shortcuts, uploads, icons and undo. It leaves out these parts:
- diff_view, since two readings differ in a few terms and in their prices, which a sentence and a table show better than marked-up text.
- combobox, since each choice has only a few options.
- panes, since a contract opens under a grid that needs the whole width.

Stet has no part for charts, so those are plain SVG.
