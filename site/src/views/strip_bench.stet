// Where the player makes up a test strip, and sees her answer to it.
import icons { Icon }
import widgets/tabs
import ../drawing/anatomy { Expression }
import ../evidence
import ../game
import ../remarks
import ../rules/face { Feature }
import ../rules/strip { Place, Question, Request }
import ../words
import ./canvas { Canvas }
import ./pencil_circle { PencilCircle }
import ./sent_tabs { SentTabs }
import ./speech { Speech }
import ./strip_choices { StripChoices }

// The strip that the player has asked to see. A draft is the next one, with choices of their own.
pub type Showing = latest | numbered(Int) | draft(Question)

pub view StripBench(edit showing: Showing) {
  var is_refused = false

  live sent = game.current.strips.size
  live can_send = game.current.can_send_strip()

  live wanted = match @showing {
    :latest => max(@sent - 1, 0)
    :numbered(index) => index
    :draft(_) => @sent
  }

  live open = min(@wanted, game.strip_progress.indexes().last() else 0)
  live judged = game.current.strips.get(@open)
  live is_fresh = game.strip_progress.is_being_judged(@open)
  live is_repeat = @judged is not none and not @is_fresh and @can_send
  live request = @judged?.request else Request {
    question: if @showing is :draft(question) { question } else { strip_choices.suggestion },
    pose: game.setup.pose,
  }

  live refusal = @request.question.refusal(evidence.sheets)
  live remark = if @is_fresh {
    remarks.judging
  } else {
    @judged.map(remarks.about_strip) else remarks.awaiting_strip
  }

  fn show(chosen: Showing) {
    @showing = chosen
    @is_refused = false
  }

  fn send() {
    if game.send_strip.running { return }
    @is_refused = @refusal is not none
    if not @is_refused { game.send_strip(@request.question) }
    if game.send_strip.running { @showing = :latest }
    Window.scroll_into_view("strip-bench")
  }

  <div id="strip-bench">
    <StripChoices
      question={@request.question}
      is_disabled={not @can_send}
      on.choose={show(:draft(value))}
    />
    <div class="sending">
      <button
        class="small"
        class.primary={not @is_repeat}
        disabled={not @can_send}
        aria-busy={game.send_strip.running}
        on.click={send()}
      >
        <Icon name={icons.send}/>
        if @is_repeat { "Ask the same again" } else { "Send her the strip" }
      </button>
      <p class="muted">{words.strips_left(game.current.strips_left())}</p>
      <SentTabs
        id="strips"
        class="sent"
        aria-label="Strips sent"
        noun="Strip"
        next_noun="strip"
        progress={game.strip_progress}
        selected={@open}
        on.select={show(:numbered(value))}
      />
    </div>
    if @is_refused and @refusal is some(reason) {
      <p class="warning" role="alert">{words.refusal(reason)}</p>
    }
    <tabs.Panel id="strips" class="answer">
      <Faces key={@open} request={@request} circled={@judged?.circled} is_fresh={@is_fresh}/>
      <Speech remark={@remark}/>
    </tabs.Panel>
  </div>
}

// No face is circled on a strip that she hasn't seen.
view Faces(request: Request, circled: Place?, is_fresh: Bool) {
  live features: List<Feature> = match request.question {
    :levels(feature, _) => [feature]
    :corners(pair) => [pair.first, pair.second]
  }

  <ol class="strip">
    for place in strip.places {
      shown = request.face(place)
      state = if circled is none {
        "Unseen"
      } else if circled == place {
        "Circled"
      } else {
        "Rejected"
      }
      <li>
        <Canvas
          scene={:portrait(game.model, Expression(shown))}
          pixels={240}
          label="{state}: {words.describe(shown)}"
        />
        for feature in @features { <span>{words.named_level(shown, feature)}</span> }
        if circled == place {
          <PencilCircle order={3} turn={place * 67} is_fresh={is_fresh}/>
        }
      </li>
    }
  </ol>
}
