import widgets/toasts
import ./views/contact_sheet { ContactSheet }
import ./views/darkroom { Darkroom }
import ./views/studio { Studio }

view Page() {
  <div class="page">
    <header>
      <h1>"The Photographer’s " <em>"Perfect Smile"</em></h1>
    </header>
    <main>
      <Studio/>
      <div class="bench">
        <ContactSheet/>
        <Darkroom/>
      </div>
    </main>
    <toasts.ToastList/>
  </div>
}
