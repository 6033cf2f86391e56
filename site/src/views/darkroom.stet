// Where the rejected faces are subtracted from the circled ones.
import ../evidence
import ../rules/sheet { sheet_size }
import ./print_tray { PrintTray }
import ./subtraction { Subtraction }

pub view Darkroom() {
  <section class="panel" aria-label="Darkroom">
    <div class="work">
      <header>
        <h2>"The darkroom"</h2>
        <p class="muted">"{sheet_size * evidence.sheets.size} faces judged"</p>
      </header>
      <Subtraction/>
    </div>
    <PrintTray/>
  </section>
}
