// The first screen: what the audit found, and the grid.
import icons { Icon }
import ../rules/overall { overall }
import ../selection
import ./contract_form { ContractForm }
import ../state { money }
import ./contract_panel { ContractPanel }
import ./price_grid { PriceGrid }

pub view ContractsScreen() {
  var is_adding = false

  <div class="overview">
    <hgroup>
      <h1>"Contracts"</h1>
      <p>"Each anniversary's price under its index clause, checked against what was billed."</p>
    </hgroup>
    if not state.entries.is_empty() { <Findings/> }
    if state.book.indexes.size == 0 {
      <a class="button primary" href="?show=indexes">"Begin with an index"</a>
    } else {
      <button class="primary" on.click={@is_adding = true}>
        <Icon name={icons.plus}/>"Add contract"
      </button>
    }
  </div>
  if @is_adding {
    <ContractForm id={none} contract={none} on.close={@is_adding = false}/>
  }
  if state.entries.is_empty() {
    <div class="empty">
      <h2>"No contracts yet"</h2>
      <p>"Type an index's monthly figures, and then add each contract that goes by it."</p>
    </div>
  } else {
    <PriceGrid/>
  }
  if selection.entry is some(entry) { <ContractPanel key={entry.id} entry={entry}/> }
}

view Findings() {
  sums = overall(state.entries)

  <dl class="findings">
    <div class="under"><dt>"Underbilled"</dt><dd>{money(sums.under)}</dd></div>
    <div class="over"><dt>"Overbilled"</dt><dd>{money(sums.over)}</dd></div>
    if sums.provisional_under > 0 or sums.provisional_over == 0 {
      <div><dt>"Provisionally underbilled"</dt><dd>{money(sums.provisional_under)}</dd></div>
    }
    if sums.provisional_over > 0 {
      <div><dt>"Provisionally overbilled"</dt><dd>{money(sums.provisional_over)}</dd></div>
    }
  </dl>
}
