// Choosing the next sitting, by hand or from a friend's link.
import browser
import router
import widgets/toasts
import ./game
import ./rules/sitting { Mood, Number }
import ./second_press

pub data Booking { number: Number, mood: Mood }

// What the dialog for a new sitting starts with, while it's open.
pub var proposal: Booking? = none

pub fn open() {
  @proposal = Booking { number: game.random_number(), mood: game.current.mood }
}

pub fn close() { @proposal = none }

// If the tab was out of date, the dialog stays open, to say what would now be abandoned.
pub fn accept(booking: Booking) {
  if game.start(booking.number, booking.mood) { close() } else { second_press.after_warning() }
}

// A link such as `?sitting=42&mood=fussy` starts that sitting, but asks first if that would erase
// anything. It's then taken out of the address, so that a reload doesn't follow it again.
task follow_link {
  number_text = router.query("sitting") else return
  linked = read_booking(number_text, router.query("mood") else Mood.patient.name)
  router.replace("?")
  booking = linked else {
    toasts.show("That link doesn’t name a sitting.", kind: :warning)
    return
  }

  if game.is_untouched {
    game.start(booking.number, booking.mood)
  } else if game.current.number != booking.number or game.current.mood != booking.mood {
    @proposal = booking
  }
}

fn read_booking(number: Str, mood: Str) -> Booking? {
  Booking { number: try Number.of(try number.to_int()), mood: try Mood.from_name(mood) }
}

pub fn copy_link() {
  page = "{window.location.origin}{window.location.pathname}"
  link = "{page}?sitting={game.current.number}&mood={game.current.mood.name}"
  if await Clipboard.write(link) {
    toasts.show("Copied. A friend who opens it faces the same taste.")
  } else {
    toasts.show("This browser wouldn’t copy it. The link is {link}", kind: :warning, duration: 0s)
  }
}
