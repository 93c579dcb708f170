// Why a reading is held, or a price is doubtful, in words.
import ../rules/book { Audit, Entry }
import ../rules/hold { Hold }
import ../rules/index { Index }

// Such as "an invoice has no price". It's none if the reading isn't held.
pub fn reason(audit: Audit) -> Text? {
  if audit.holds.is_empty() { return none }
  audit.holds.map(hold => describe(hold, audit.index)).join(", and ")
}

fn describe(hold: Hold, index: Index) -> Text {
  match hold {
    :not_due => "an invoice is in a month when none is due"
    :no_price => "an invoice has no price"
    :doubtful_link(base) => "an invoice's price depends on {link(index, base)}"
  }
}

fn link(index: Index, base: Size) -> Text {
  "the {index.name}'s link to the base “{index.series[base].name}”, which doesn't match the "
    + "figures for its month"
}

// Names each link that makes a price doubtful. It's none if the price isn't.
pub fn doubt(audit: Audit, number: Int) -> Text? {
  links = audit.doubtful_links(number).map(base => link(audit.index, base))
  if links.is_empty() { return none }
  "It's doubtful, since it depends on {links.join(", and on ")}."
}

// One link can hold many contracts, so those with the same reason share a warning.
pub fn warnings(entries: [Entry]) -> List<Text> {
  var held = Map<Text, List<Text>>()
  for entry in entries {
    if reason(entry.audit) is some(why) { held.get_or_insert(why, []).push(entry.contract.name) }
  }

  held.map((why, names) => "The totals leave out {names.join(" and ")}, since {why}.")
}
