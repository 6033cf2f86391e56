import widgets/toasts
import ./game
import ./views/contact_sheet { ContactSheet }
import ./views/darkroom { Darkroom }
import ./views/studio { Studio }
import ./views/verdict { Verdict }

view Page() {
  <div class="page">
    <header>
      <h1>"The Photographer’s " <em>"Perfect Smile"</em></h1>
    </header>
    <main>
      if game.current.portrait is some(portrait) and game.current.revealed_taste() is some(wanted) {
        <Verdict portrait={portrait} wanted={wanted}/>
      }
      // A portrait that was taken without a single sheet leaves nothing to look back over.
      if not game.is_over or not game.current.sheets.is_empty() {
        <div class="benches">
          <ContactSheet/>
          <Studio/>
          <Darkroom/>
        </div>
      }
    </main>
    <toasts.ToastList/>
  </div>
}
