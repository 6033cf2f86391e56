// The sheets that she has judged, and a twitching preview of the next one.
import widgets/tabs
import ../drawing/anatomy { Expression }
import ../drawing/twitch
import ../game
import ../motion
import ../remarks
import ../rules/sheet { Sheet, sheet_size }
import ../words
import ./canvas { Canvas }
import ./pencil_circle { PencilCircle }
import ./sent_tabs { SentTabs }
import ./speech { Speech }

const frame_pixels = 220

pub view ContactSheet() {
  live is_fresh = game.sheet_progress.is_being_judged(game.open_sheet)
  live remark = if @is_fresh {
    remarks.judging
  } else if game.current.sheets.get(game.open_sheet) is some(judged) {
    remarks.about_sheet(judged, game.open_sheet)
  } else {
    if game.current.sheets.is_empty() { remarks.greeting } else { remarks.waiting }
  }

  <section id="contact-sheet" class="panel" aria-label="Contact sheet">
    <header>
      <Speech remark={@remark}/>
      <SentTabs
        id="sheets"
        class="picker"
        aria-label="Sheets"
        noun="Sheet"
        progress={game.sheet_progress}
        selected={game.open_sheet}
        on.select={game.look_at(value)}
      />
    </header>
    <tabs.Panel id="sheets" class="film">
      if game.current.sheets.get(game.open_sheet) is some(judged) {
        <Judged key={game.open_sheet} judged={judged} is_fresh={@is_fresh}/>
      } else {
        <Preview/>
      }
    </tabs.Panel>
  </section>
}

view Preview() {
  <ol
    class="frames preview"
    role="img"
    aria-label="A preview of the next sheet, which she hasn’t seen"
  >
    for slot in 0..sheet_size {
      <li>
        <Canvas
          scene={:portrait(game.sitter, twitch.at_time(game.setup, slot, motion.ms))}
          pixels={frame_pixels}
        />
        <span class="edge">"{slot + 1}"</span>
      </li>
    }
  </ol>
}

view Judged(judged: Sheet, is_fresh: Bool) {
  live circled = judged.circled_numbers()

  <ol class="frames" class.fresh={is_fresh}>
    for i, frame in judged.frames key i {
      <li class.circled={frame.is_circled} class.rejected={not frame.is_circled}>
        <Canvas
          scene={:portrait(game.sitter, Expression(frame.face))}
          pixels={frame_pixels}
          label="{if frame.is_circled { "Circled" } else { "Rejected" }}: {words.describe(frame.face)}"
        />
        <span class="edge">"{i + 1}"</span>
        if @circled.find(i + 1) is some(order) {
          <PencilCircle place={i} order={order} is_fresh={is_fresh}/>
        }
      </li>
    }
  </ol>
}
