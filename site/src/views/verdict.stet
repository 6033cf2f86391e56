// The end of a sitting: the portrait beside the one that she wanted, and her taste spelled out.
import browser
import icons { Icon }
import widgets/toasts
import ../drawing/anatomy { Expression }
import ../game
import ../lobby
import ../remarks
import ../rules/face { Face }
import ../rules/taste { Taste, Wish }
import ../words
import ./canvas { Canvas }
import ./speech { Speech }

const portrait_pixels = 800

pub view Verdict(portrait: Face, wanted: Taste) {
  live grade = wanted.grade(portrait)
  live ignored = wanted.ignored()

  <section id="verdict" class="panel" aria-label="Her verdict" tabindex="-1" autofocus>
    <div class="prints">
      <Framed shown={portrait} caption="Your portrait" class="yours"/>
      <Framed shown={wanted.ideal} caption="What she wanted" class="hers"/>
    </div>
    <div class="marks">
      <h2><strong>"{@grade}"</strong> " out of 100"</h2>
      <Speech remark={remarks.about_portrait(@grade)}/>
      <ul>
        for i, wish in wanted.wishes key i {
          <WishLine wish={wish} wanted={wanted} portrait={portrait}/>
        }
      </ul>
      if not @ignored.is_empty() {
        <p class="ignored muted">"She never cared about: {words.names(@ignored)}."</p>
      }
      <footer>
        <button class="primary" on.click={lobby.open()}>"Another sitting"</button>
        <button on.click={await lobby.copy_link()}>
          <Icon name={icons.link}/>"Challenge a friend"
        </button>
        <button on.click={await save_portrait(portrait)}>
          <Icon name={icons.download}/>"Save the portrait"
        </button>
      </footer>
    </div>
  </section>
}

view Framed(shown: Face, caption: Str, ...figure) {
  <figure ...>
    <div class="photo">
      <Canvas
        scene={:portrait(game.sitter, Expression(shown))}
        pixels={portrait_pixels}
        label="{caption}: {words.describe(shown)}"
      />
      <p aria-hidden="true">{caption}</p>
    </div>
  </figure>
}

view WishLine(wish: Wish, wanted: Taste, portrait: Face) {
  live grade = wanted.grade_of(wish, portrait)
  live features = wish.liking.features()
  live leeway = if wish.liking is :together(_, _) { ", or beyond" } else { "" }

  <li>
    <div>
      <strong>{words.wish(wish, wanted.ideal)}</strong>
      <small>
        "She wanted {words.levels(wanted.ideal, @features)}{@leeway}. You posed {words.levels(portrait, @features)}."
      </small>
    </div>
    <span class="meter"><i style.width="{@grade}%"></i></span>
    <span class="number">"{@grade}%"</span>
  </li>
}

fn save_portrait(portrait: Face) {
  name = "portrait-{game.current.number}.png"
  made = await canvas.png_of(:portrait(game.sitter, Expression(portrait)), portrait_pixels)
  if made is some(png) {
    Files.download(File([png], name, type: "image/png"))
  } else {
    toasts.show("The portrait couldn’t be saved. Try again in a moment.", kind: :warning)
  }
}
