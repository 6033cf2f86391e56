import widgets/dialog

pub view Help(on.close) {
  <dialog.Dialog class="help" aria-label="How to play" on.close={on.close()}>
    <h2 tabindex="-1" autofocus>"How to play"</h2>
    <p>
      "She wants one particular expression, and can’t describe it. You have a few sheets of film to find it."
    </p>
    <ol>
      <li>
        <strong>"Jiggle."</strong>
        " Each feature has a pose, and a jiggle that says how far it may stray. A sheet is 24 random faces within those amber ranges."
      </li>
      <li>
        <strong>"Send."</strong>
        " She circles exactly her best six. Her taste never changes during a sitting, and of two faces that tie she takes the earlier."
      </li>
      <li>
        <strong>"Subtract."</strong>
        " The number under a feature is its average in the circled faces, minus its average in the rest. A “!” means that chance is unlikely to explain it, and a “?” is only a hunch. The bars show the faces that she saw at each level, with the circled ones in red. Wide sheets can swamp narrow ones, so turn on “This sheet only” in the darkroom to have the plates and the sliders go by just the sheet on show."
      </li>
      <li>
        <strong>"Look for pairs."</strong>
        " Some features please her only together, and barely move an average. She half likes the same pair reversed, so compare its corners."
      </li>
      <li>
        <strong>"Ask her."</strong>
        " You have six test strips, under Strips in the darkroom, and they use no film. Each is four faces in your pose, and she circles one. A corner strip settles which way round a clear pair goes. A level strip narrows down a feature: the green box on its slider is where she wants it, if she wants it by itself."
      </li>
      <li>
        <strong>"Take the portrait."</strong>
        " The print is the darkroom’s best guess, and its contrast exaggerates the difference. Start from it, and see whether you can do better."
      </li>
    </ol>
    <p class="muted">
      "Psychologists call this reverse correlation. They use it to draw the faces that people have in mind and can’t put into words."
    </p>
    <footer>
      <button type="button" class="primary" on.click={on.close()}>"Back to the studio"</button>
    </footer>
  </dialog.Dialog>
}
