// Where the player makes up a test strip, and sees her answer to it.
import icons { Icon }
import widgets/tabs
import ../drawing/anatomy { Expression }
import ../evidence
import ../game
import ../progress { Progress }
import ../remarks
import ../rules/face { Feature }
import ../rules/strip { Place, Question, Request }
import ../words
import ./canvas { Canvas }
import ./pencil_circle { PencilCircle }
import ./sent_tabs { SentTabs }
import ./speech { Speech }
import ./strip_choices { StripChoices }

// The strip that the player has asked to see. A draft is the next one, with choices of their own.
pub type Pick = latest | numbered(Int) | draft(Question)

// The strip that's on show for it. A pick can outlast its strip, since the preview goes once no
// more can be sent, and so the last one that's there stands in.
fn Pick.index(self, strips: Progress) -> Int {
  picked = match self {
    :latest => strips.latest()
    :numbered(index) => index
    :draft(_) => strips.sent
  }

  min(picked, strips.indexes().last() else 0)
}

// What the preview shows, and what would be sent from it.
fn next_request(pick: Pick) -> Request {
  question = if pick is :draft(drafted) { drafted } else { strip_choices.suggestion }
  Request { question, pose: game.setup.pose }
}

pub view StripBench(edit pick: Pick) {
  var is_refused = false

  live index = @pick.index(game.strip_progress)
  live request = game.current.strips.get(@index)?.request else next_request(@pick)
  live refusal = @request.question.refusal(evidence.sheets)

  fn show(picked: Pick) {
    @pick = picked
    @is_refused = false
  }

  fn send() {
    if game.send_strip.running { return }
    @is_refused = @refusal is not none
    if not @is_refused { game.send_strip(@request.question) }
    if game.send_strip.running { @pick = :latest }
    Window.scroll_into_view("strip-bench")
  }

  <div id="strip-bench">
    <StripChoices
      question={@request.question}
      is_disabled={not game.strip_progress.can_send}
      on.choose={show(:draft(value))}
    />
    <div class="sending">
      <SendButton index={@index} on.send={send()}/>
      <p class="muted">{words.strips_left(game.current.strips_left())}</p>
      <SentTabs
        id="strips"
        class="sent"
        aria-label="Strips sent"
        noun="Strip"
        next_noun="strip"
        progress={game.strip_progress}
        selected={@index}
        on.select={show(:numbered(value))}
      />
    </div>
    if @is_refused and @refusal is some(reason) {
      <p class="warning" role="alert">{words.refusal(reason)}</p>
    }
    <Answer index={@index} request={@request}/>
  </div>
}

view SendButton(index: Int, on.send) {
  live strips = game.strip_progress
  live is_repeat = index < @strips.judged() and @strips.can_send

  <button
    class="small"
    class.primary={not @is_repeat}
    disabled={not @strips.can_send}
    aria-busy={@strips.is_circling}
    on.click={on.send()}
  >
    <Icon name={icons.send}/>
    if @is_repeat { "Ask the same again" } else { "Send her the strip" }
  </button>
}

// The strip on show, and what she says about it.
view Answer(index: Int, request: Request) {
  live judged = game.current.strips.get(index)
  live is_fresh = game.strip_progress.is_being_judged(index)
  live remark = if @is_fresh {
    remarks.judging
  } else {
    @judged.map(remarks.about_strip) else remarks.awaiting_strip
  }

  <tabs.Panel id="strips" class="answer">
    <Faces key={index} request={request} circled={@judged?.circled} is_fresh={@is_fresh}/>
    <Speech remark={@remark}/>
  </tabs.Panel>
}

// She takes as long over a strip as over a sheet. So its one circle is drawn when a sheet's fourth
// would be, about halfway through, and not straight away.
const circle_order = 3

// No face is circled on a strip that she hasn't seen.
view Faces(request: Request, circled: Place?, is_fresh: Bool) {
  live features: List<Feature> = match request.question {
    :levels(feature, _) => [feature]
    :corners(pair) => [pair.first, pair.second]
  }

  <ol class="strip">
    for place in strip.places {
      shown = request.face(place)
      state = if circled is none {
        "Unseen"
      } else if circled == place {
        "Circled"
      } else {
        "Rejected"
      }
      <li>
        <Canvas
          scene={:portrait(game.sitter, Expression(shown))}
          pixels={240}
          label="{state}: {words.describe(shown)}"
        />
        for feature in @features { <span>{words.named_level(shown, feature)}</span> }
        if circled == place {
          <PencilCircle place={place} order={circle_order} is_fresh={is_fresh}/>
        }
      </li>
    }
  </ol>
}
