// The film and the strips that are left, and the buttons for a sheet and for the portrait.
import icons { Icon }
import ../game
import ../rules/sheet { sheet_size }
import ../rules/sitting
import ../words
import ./viewfinder { Viewfinder }

pub view Orders() {
  var is_aiming = false
  live left = game.current.sheets_left()
  live strips_left = game.current.strips_left()
  live jiggling = game.setup.jiggles.count(amount => amount > 0)

  <div class="orders">
    <div>
      <h2>"The studio"</h2>
      <p class="film">
        <span class="roll" aria-hidden="true">
          for index in 0..game.current.mood.film { <i class.unused={index < @left}></i> }
        </span>
        if @left == 0 { "No film left" } else { "{@left.with_noun("sheet", "sheets")} left" }
      </p>
      <p class="strips">
        <span class="roll" aria-hidden="true">
          for index in 0..sitting.strip_count { <i class.unused={index < @strips_left}></i> }
        </span>
        {words.strips_left(@strips_left)}
      </p>
      if game.current.can_send() {
        <p class="jiggling" class.warning={@jiggling == 0}>
          if @jiggling == 0 {
            "Nothing jiggles: all {sheet_size} will match."
          } else {
            "{@jiggling} of 9 features jiggling"
          }
        </p>
      }
    </div>
    <button
      class.primary={game.current.can_send()}
      disabled={not game.current.can_send()}
      aria-busy={game.send.running}
      on.click={
        game.send()
        Window.scroll_into_view("contact-sheet")
      }
    >
      <Icon name={icons.send}/>"Send her a sheet"
    </button>
    <button
      class.primary={@left == 0 and not game.is_over}
      disabled={game.is_over}
      on.click={@is_aiming = true}
    >
      <Icon name={icons.camera}/>"Take the portrait"
    </button>
    if @is_aiming and not game.is_over { <Viewfinder on.close={@is_aiming = false}/> }
  </div>
}
