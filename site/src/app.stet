import widgets/toasts
import ./afresh
import ./game
import ./lobby
import ./rules/diary { Diary }
import ./rules/sheet
import ./rules/sitting { Sitting }
import ./rules/strip
import ./rules/taste
import ./second_press
import ./views/contact_sheet { ContactSheet }
import ./views/darkroom { Darkroom }
import ./views/help { Help }
import ./views/new_sitting { NewSitting }
import ./views/studio { Studio }
import ./views/verdict { Verdict }
import ./words

// Every sheet and strip on the page comes from replaying the saved diary, and so does every taste.
// No view can get a free answer or a look at her taste from a copy of the sitting, or from a diary
// of its own.
claim never uses sheet.judge except [Diary.replay]
claim never uses strip.judge except [Diary.replay]
claim never uses taste.invent except [Diary.replay]
claim never uses Sitting.take_portrait except [Diary.replay]
claim never uses Diary.replay except [game.replay_saved, Diary.record_sheet, Diary.record_strip]
claim never uses Diary.record_sheet except [game.send]
claim never uses Diary.record_strip except [game.send_strip]
claim never uses Diary.record_portrait except [game.take_portrait]

// Nothing overwrites the sitting without a check that this tab is up to date. Any other code can
// save only by a plain `Storage.set`, and not through a slot, and never under the sitting's key.
claim never uses Storage.set except [game.change_saved, Storage.set]
claim before Storage.set(_, key, _) { key != game.storage_key }

view Page() {
  var shows_help = false

  <div class="page" class.after-dialog={second_press.after_dialog.running}>
    <header>
      <h1>"The Photographer’s " <em>"Perfect Smile"</em></h1>
      <p class="terms">
        <strong>"Sitting {game.current.number}, {game.current.mood.name}:"</strong>
        " {words.terms(game.current.mood)}"
      </p>
      <button class="small" on.click={@shows_help = true}>"How to play"</button>
      <button class="small" on.click={lobby.open()}>"New sitting"</button>
    </header>
    <main>
      if game.current.portrait is some(portrait) and game.current.revealed_taste() is some(wanted) {
        <Verdict portrait={portrait} wanted={wanted}/>
      }
      // A portrait that was taken without a single sheet leaves nothing to look back over.
      if not game.is_over or not game.current.sheets.is_empty() {
        <div class="benches" key={afresh.benches_key}>
          <ContactSheet/>
          <Studio/>
          <Darkroom/>
        </div>
      }
    </main>
    if lobby.proposal is some(proposal) { <NewSitting proposal={proposal}/> }
    if @shows_help { <Help on.close={@shows_help = false}/> }
    <toasts.ToastList/>
  </div>
}
