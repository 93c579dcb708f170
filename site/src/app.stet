// A grid of contracts and anniversaries that applies inflation clauses, and finds what was billed
// incorrectly.
import icons { Icon }
import site
import ./views/contracts_screen { ContractsScreen }

const config = site.Config { base: "./" }

view Page() {
  <div class="shell">
    <header>
      <span class="brand"><Icon name={icons.scale}/>"Price Index Grid"</span>
    </header>
    <main class="flow"><ContractsScreen/></main>
  </div>
}
