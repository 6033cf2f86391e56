import widgets/dialog
import ../game
import ../lobby { Booking }
import ../rules/sitting { Mood, Number }
import ../words
import ./final_button { FinalButton }

pub view NewSitting(proposal: Booking) {
  var mood = proposal.mood
  var number: Number? = proposal.number

  <dialog.Dialog aria-label="A new sitting" on.close={lobby.close()}>
    <form
      on.submit={
        if @number is some(chosen) { lobby.accept(Booking { number: chosen, mood: @mood }) }
      }
    >
      <h2>"A new sitting"</h2>
      <fieldset>
        <legend>"Today she is"</legend>
        for choice in Mood.all {
          <label>
            <input
              type="radio"
              name="mood"
              aria-label={choice.label}
              checked={@mood == choice}
              on.change={@mood = choice}
            />
            <span><strong>{choice.label}</strong> <small>{words.terms(choice)}</small></span>
          </label>
        }
      </fieldset>
      <label>
        "Sitting number"
        <input inputmode="numeric" aria-label="Sitting number" required value={edit @number}/>
        <small>"The same number and mood always hide the same taste."</small>
      </label>
      if game.is_over {
        <p class="warning">"This replaces sitting {game.current.number} and its portrait."</p>
      } else if not game.is_untouched {
        <p class="warning">"This abandons sitting {game.current.number}, which isn’t finished."</p>
      }
      <footer>
        <button type="button" on.click={lobby.close()}>"Cancel"</button>
        <FinalButton>"Begin"</FinalButton>
      </footer>
    </form>
  </dialog.Dialog>
}
