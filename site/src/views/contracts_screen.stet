// The first screen: what the audit found, and the grid.
import icons { Icon }
import ../selection
import ./contract_form { ContractForm }
import ../state { money }
import ./contract_panel { ContractPanel }
import ./price_grid { PriceGrid }

pub view ContractsScreen() {
  var is_adding = false

  <div class="overview">
    <hgroup>
      <h1>"Contracts"</h1>
      <p>"Each anniversary's price under its index clause, checked against what was billed."</p>
    </hgroup>
    if not state.entries.is_empty() { <Findings/> }
    if state.book.indexes.size == 0 {
      <a class="button primary" href="?show=indexes">"Begin with an index"</a>
    } else {
      <button class="primary" on.click={@is_adding = true}>
        <Icon name={icons.plus}/>"Add contract"
      </button>
    }
  </div>
  if @is_adding {
    <ContractForm id={none} contract={none} on.close={@is_adding = false}/>
  }
  if state.entries.is_empty() {
    <div class="empty">
      <h2>"No contracts yet"</h2>
      <p>"Type an index's monthly figures, and then add each contract that goes by it."</p>
    </div>
  } else {
    <PriceGrid/>
  }
  if selection.entry is some(entry) { <ContractPanel key={entry.id} entry={entry}/> }
}

view Findings() {
  live totals = state.entries.filter_map(it => it.audit.totals)
  live under = @totals.sum(it => it.under)
  live over = @totals.sum(it => it.over)
  live provisional = @totals.sum(it => it.provisional)

  <dl class="findings">
    <div class="under"><dt>"Underbilled"</dt><dd>{money(@under)}</dd></div>
    <div class="over"><dt>"Overbilled"</dt><dd>{money(@over)}</dd></div>
    <div>
      <dt>
        if @provisional < 0 { "Provisionally overbilled" } else { "Provisionally underbilled" }
      </dt>
      <dd>{money(@provisional.abs())}</dd>
    </div>
  </dl>
}
