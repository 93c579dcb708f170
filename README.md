# Contract Price Index Grid

A web page that applies each contract's inflation clause at every anniversary, finds what was billed incorrectly, and drafts a worked notice. It has no server, and what you enter stays in your browser. It's written in Stet, whose pages are experimental, and has been tried only in Chromium.

## Using it

A first visit shows an example, whose parties and figures are made up.

1. Under **Index figures**, add an index, and type or paste its monthly figures. When it's restarted, add the new base with its link.
2. Under **Contracts**, add each contract with its base month, delay, floor, cap and treatment of increases above the cap. Click a price in the grid to see its working.
3. In a contract's **Invoices**, record what was billed. The grid marks each year that was underbilled or overbilled.
4. If the clause is unclear, **Two readings** shows what the usual doubts are worth, and sets any second reading beside the first.
5. **Notice** drafts a letter for either side, to copy, download or print. It's a draft, and not legal advice.

The header has Undo, and saves or opens everything as a file.

    stet run --watch    # serves it at http://127.0.0.1:8080, and needs Node 22.15 or later
    stet prove          # proves the claims
    stet test           # runs the tests, some of them in Chromium
    stet release        # writes the site to site/dist

## The rules, and what's proved

The proofs are about the calculation in site/src/rules. Most say nothing of a call that panics, as one would if a number overflowed.

**Restating an index on a new base never changes a price.**
- If every figure is restated in exact proportion, on any number of bases, every price stays the same, whether it's final or provisional.
- Adding a new base changes no final price, whatever its link is and however the history on it was rounded. A provisional price can change, since the new base may bring a missing figure.

**An increase held back by a cap returns later only if the contract says so.**
- Each anniversary receives just what the one before it carried over. That's nothing if the clause says it's lost, only that year's own excess if it carries for one year, and all that's held back if it carries until it's used.
- The percentage applied is the index's change plus what was carried in, kept between the floor and the cap.
- The percentages applied never add up to more than the index and the floor gave.

**A missing figure makes the price provisional, along with every later price built on it.**
- A price is provisional exactly when a figure is missing for it, or for an earlier price of that contract.
- An invoice is checked against the price for its own year. A difference from a provisional price is never counted as underbilled or overbilled.

It's also proved that the change between two linked figures is rounded correctly, and that a price is raised to the nearest cent.

## What's only tested

- That each anniversary passes the right two figures, percentage and earlier price to those calculations.
- The one-line helpers that the claims share with the code, `Index.has` and `Reading.level`.
- The comparison of two readings, the words of the working and the notice, and the sum that the notice asks for.
- Reading typed and pasted text, saving, Undo, two tabs at once, the CSV, the charts, and all that the page shows. Page tests read the figures back, and compare them with answers that were worked out by hand.

## Where the brief is silent

A contract that says otherwise on one of these points will get the wrong price.

- Each price is the last one, raised by the index's change since the last anniversary's month. It isn't worked afresh from the starting price.
- With no base month, the first change is measured from the start less the delay.
- The change is rounded once, to the places that the clause gives, with a half going away from zero. Each price is rounded to the cent.
- What's carried over is in percentage points, and isn't compounded. It's added to the next change before the floor and the cap apply, so a fall in the index uses it up. What a floor adds is never taken back.
- Where a month has a figure on two bases, the older base's is used. Typing over a figure or a link is a correction, and does change prices.
- For a provisional price, the latest earlier figure stands in. If there's none, the change is taken as 0%.
- A price is for one invoice, and invoices fall due from the first month. One that hasn't been recorded isn't counted, so record 0 for one that was never sent.
- A notice sets underbilling off against overbilling. It leaves out interest, tax and time limits on claims.
- There's one currency for all the contracts. Years run from 1900 to 2199, and a term is at most 99 of them. A price over a trillion, or a change over a million percent, is shown as too large.

## The code

In site/src, rules/ has the calculation and its claims, words/ the working and the notice, charts/ the charts' geometry, and views/ the screens. state.stet holds what's saved.

The page uses Stet's look, data_table and its grid, dialog, menus, tabs, toasts, tooltips, shortcuts, uploads, icons and undo. It leaves out these parts:
- diff_view, since two readings differ in a few terms and in their prices, which a sentence and a table show better than marked-up text.
- combobox, since each choice has only a few options.
- panes, since a contract opens under a grid that needs the whole width.

Stet has no part for charts, so those are plain SVG.
