// Where the rejected faces are subtracted from the circled ones.
import widgets/tabs
import ../evidence
import ../game
import ../rules/sheet { sheet_size }
import ./pair_map { PairMap }
import ./print_tray { PrintTray }
import ./strip_bench { Pick, StripBench }
import ./subtraction { Subtraction }
import ./tip { Tip }

table Bath | label: Str {
  average  | "The average"
  pairs    | "Pairs"
  strips   | "Strips"
}

pub view Darkroom() {
  var bath = Bath.average

  // This is kept here so that a draft outlasts a look at Pairs.
  var strip_pick = Pick.latest

  live clear_pairs = evidence.findings.count(found => found.confidence == :clear)

  <section class="panel" aria-label="Darkroom">
    <div class="work">
      <header>
        <h2>"The darkroom"</h2>
        <p class="muted">"{sheet_size * evidence.sheets.size} faces judged"</p>
        <tabs.Tabs
          id="baths"
          class="baths"
          aria-label="Evidence"
          items={Bath.all}
          selected={@bath}
          on.select={@bath = value}
        >
          view label(item) {
            {item.label}
            if item == :pairs and @clear_pairs > 0 {
              <span class="badge danger">"{@clear_pairs} found"</span>
            }
          }
        </tabs.Tabs>
      </header>
      <tabs.Panel id="baths" class="bath">
        match @bath {
          :average => <Subtraction/>
          :pairs => <PairMap/>
          :strips => <StripBench pick={edit @strip_pick}/>
        }
        if not game.is_over { <Tip/> }
      </tabs.Panel>
    </div>
    <PrintTray/>
  </section>
}
