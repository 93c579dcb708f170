// Why a reading is held, in words.
import ../rules/book { Audit, Entry }
import ../rules/hold { Hold }
import ../rules/index { Index }

// Such as "an invoice has no price". It's none if the reading isn't held.
pub fn reason(audit: Audit) -> Text? {
  if audit.holds.is_empty() { return none }
  audit.holds.map(hold => describe(hold, audit.index)).join(", and ")
}

fn describe(hold: Hold, index: Index) -> Text {
  match hold {
    :not_due => "an invoice is in a month when none is due"
    :no_price => "an invoice has no price"
    :doubtful_link(base) => "an invoice's price depends on the {index.name}'s link to the base "
      + "“{index.series[base].name}”, which doesn't match the figures for its month"
  }
}

// One link can hold many contracts, so those with the same reason share a warning.
pub fn warnings(entries: [Entry]) -> List<Text> {
  var held = Map<Text, List<Text>>()
  for entry in entries {
    if reason(entry.audit) is some(why) { held.get_or_insert(why, []).push(entry.contract.name) }
  }

  held.map((why, names) => "The totals leave out {names.join(" and ")}, since {why}.")
}
