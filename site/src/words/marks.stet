// How each screen marks a price, and what's said of a year that has none.
import ../rules/book { NoPrice, Status }

pub type Screen = grid | prices | invoices | readings

// Whether a screen gives a price's status beside it. The grid and Prices say how each price was
// reached, so only they name an agreed one. Invoices puts "provisional" on the difference instead.
pub table shows_status(screen: Screen, status: Status) -> Bool {
  _                      | :final       => false
  :invoices or :readings | :agreed      => false
  :invoices              | :provisional => false
  _                      | _            => true
}

// No screen lets a doubtful price pass for a final one.
claim every screen: Screen {
  every status: Status {
    if status.is_doubtful { shows_status(screen, status) }
  }
}

// `label` stands in a price's place, the grid adds `advice`, and the working has `explanation`.
pub data NoPriceWords { label: Text, advice: Text, explanation: Text }

pub fn no_price(reason: NoPrice) -> NoPriceWords {
  match reason {
    :late_base => NoPriceWords {
      label: "No price",
      advice: "Check the base month",
      explanation: "There's no price, even if one is agreed, until the base month is corrected.",
    }
    :too_large => NoPriceWords {
      label: "Too large",
      advice: "Check the figures",
      explanation: "It's too large to work out. Check the figures.",
    }
  }
}
