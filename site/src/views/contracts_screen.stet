// The first screen: what the audit found, and the grid.
import ../selection
import ../state { money }
import ./contract_panel { ContractPanel }
import ./price_grid { PriceGrid }

pub view ContractsScreen() {
  <div class="overview">
    <hgroup>
      <h1>"Contracts"</h1>
      <p>"Each anniversary's price under its index clause, checked against what was billed."</p>
    </hgroup>
    <Findings/>
  </div>
  <PriceGrid/>
  if selection.entry is some(entry) { <ContractPanel key={entry.id} entry={entry}/> }
}

view Findings() {
  live under = state.entries.sum(it => it.audit.totals.under)
  live over = state.entries.sum(it => it.audit.totals.over)
  live provisional = state.entries.sum(it => it.audit.totals.provisional)

  <dl class="findings">
    <div class="under"><dt>"Underbilled"</dt><dd>{money(@under)}</dd></div>
    <div class="over"><dt>"Overbilled"</dt><dd>{money(@over)}</dd></div>
    <div>
      <dt>
        if @provisional < 0 { "Provisionally overbilled" } else { "Provisionally underbilled" }
      </dt>
      <dd>{money(@provisional.abs())}</dd>
    </div>
  </dl>
}
