// The tab in which someone's settings file or script is translated to their release.
import icons { Icon }
import extra/code_view
import extra/undo
import widgets/toasts
import ../manual/manual { Manual }
import ../manual/release { Release }
import ../sprig/names
import ../translate/acceptance { Draft }
import ../translate/meaning { Job }
import ../translate/translation { Translation }
import ../translate/typing { Direction, Typing }
import ./marked { Marked }
import ./report_list { ReportList }

const example = """
  # Tuned in May
  dryLevel = 35
  pumpMinutes = 10  # big beds
  cooling_setpoint = 24
  lampHours = 4
  SMSGatewayURL = example
  """

// What has to be said about the last press of "Accept changes".
type Notice = too_long | moved(name: Text, release: Release) | left(name: Text, numbers: List<Int>)

// These outlast the view, which goes during a search. The text may hold passwords, so it's kept
// nowhere else.
var draft = Draft {}
var history = undo.History<Draft>.new(max_steps: 1)
var notice: Notice? = none

// The page's own "Written for" that an edit has ended. Its message outlasts further edits, or the
// next key would take it away.
var lapsed: Release? = none

// This takes the place of the browser's undo, which the box refuses.
var typed = Typing("")

// Every button that changes the box does so here, where Ctrl+Z then stops.
fn fill_box(take next: Draft) {
  @typed = Typing(next.text)
  @draft = next
}

// Ends the offer of Undo and any message, as another choice does.
pub fn move_on() {
  @history.clear()
  @notice = none
  @lapsed = none
}

fn choose_written_for(release: Release?) {
  @draft.written_for = release
  @draft.is_moved = false
  move_on()
}

// Pasting the same text counts too, since another script can be spelled just like the accepted one.
fn note_edit() {
  @typed.add(@draft.text)
  @history.clear()
  @notice = none
  if @draft.is_moved {
    @lapsed = @draft.written_for
    @draft = Draft { text: @draft.text }
  }
}

// Ctrl+Z or redo, which is an edit like any other if there's a step to take.
pub fn step(direction: Direction) {
  caret = @typed.step(direction) else return
  @draft.text = @typed.text
  note_edit()
  Window.focus("source")
  Window.place_caret("source", @draft.text[..caret])
}

fn accept_changes(translated: Translation, job: Job) {
  @lapsed = none
  accepted = acceptance.accept(translated, job, @draft.is_moved) else {
    @notice = :too_long
    return
  }

  if accepted.draft != @draft {
    @history.record(@draft)
    fill_box(accepted.draft)
    Window.focus("undo")
  }

  @notice = accepted.name_at_stake.map(name => {
    if accepted.left.is_empty() {
      Notice.moved(name, job.release)
    } else {
      Notice.left(name, accepted.left)
    }
  })
}

fn undo_acceptance() {
  var earlier = @draft
  @history.undo(edit earlier)
  fill_box(earlier)
  move_on()
  Window.focus("accept")
}

pub view Translator(manual: Manual, release: Release) {
  live job = Job {
    features: manual.features,
    beds_since: names.beds_since,
    written_for: @draft.written_for,
    release,
  }

  live translated = translation.translate(@draft.text, @job)

  <div id="translator">
    <div class="sides">
      <section>
        <div class="bar">
          <h2>"Your text"</h2>
          <label>
            "Written for"
            <select
              value={@draft.written_for?.name else ""}
              on.change={choose_written_for(Release.from_name(value))}
            >
              <option value="">"Not sure"</option>
              for choice in Release.all { <option value={choice.name}>{choice.number}</option> }
            </select>
          </label>
        </div>
        <div class="source">
          <code_view.CodeField
            id="source"
            aria-label="Settings or script"
            autocomplete="off"
            spellcheck="false"
            value={edit @draft.text}
            on.input={note_edit()}
            on.beforeinput={if event.input_type.starts_with("history") { event.prevent_default() }}
          />
        </div>
        if @lapsed is some(lapsed) {
          <p class="lapsed alert warning" role="alert">
            "“Written for” is now “Not sure”, since you’ve edited the text. The page chose {lapsed.number} only for what you accepted."
          </p>
        }
      </section>
      <section>
        <div class="bar">
          <h2>"For Sprig {release.number}"</h2>
          if not @draft.text.is_empty() and @translated is some(done) {
            <button on.click={await copy_out(done.output())}>
              <Icon name={icons.clipboard_copy}/>"Copy"
            </button>
          }
        </div>
        if @draft.text.is_empty() {
          <div class="empty">
            <p>
              "Paste a settings file or a script from any release. It isn’t stored or sent anywhere."
            </p>
            <button
              on.click={
                fill_box(Draft { ..@draft, text: example })
                Window.focus("source")
              }
            >
              "Try an example"
            </button>
          </div>
        } else if @translated is some(done) {
          <Output translated={done}/>
        } else {
          <p class="alert danger" role="alert">
            "That’s too long to translate. The limit is {translation.most_characters.with_commas()} characters."
          </p>
        }
      </section>
    </div>
    if not @draft.text.is_empty() and @translated is some(done) {
      <ReportList lines={done.lines} manual={manual} job={@job}>
        if done.lines.any(one => one.is_changed()) {
          <button id="accept" class="primary" on.click={accept_changes(done, @job)}>
            <Icon name={icons.check}/>"Accept changes"
          </button>
        }
        if @history.can_undo() {
          <button id="undo" on.click={undo_acceptance()}><Icon name={icons.undo_2}/>"Undo"</button>
        }
        if @notice is some(notice) { <NoticeText notice={notice}/> }
      </ReportList>
    }
    <toasts.ToastList/>
  </div>
}

view NoticeText(notice: Notice) {
  <p class="notice alert {if notice is :too_long { "danger" } else { "warning" }}" role="alert">
    <span>
      match notice {
        :too_long => "Nothing was changed, since your text would have been too long. The limit is {translation.most_characters.with_commas()} characters."
        :moved(name, release) => {
          "“Written for” is now {release.number}, so that the accepted "
          <code>{name}</code>
          " keeps its meaning."
        }
        :left(name, numbers) => {
          "Line {numbers[0].with_commas()} "
          if numbers.size == 1 {
            "wasn’t"
          } else {
            "and {(numbers.size - 1).with_noun("other", "others")} weren’t"
          }
          " accepted, since a new " <code>{name}</code>
          " would be confused with the one on a held line. Mend the held line first."
        }
      }
    </span>
  </p>
}

fn copy_out(output: Text) {
  if await Clipboard.write(output) {
    toasts.show("Copied.", kind: :success)
  } else {
    toasts.show("This browser wouldn’t copy it. Select the text, and copy that.", kind: :error)
  }
}

// The style sheet draws the line numbers, so that what's selected here is the text alone.
view Output(translated: Translation) {
  <pre id="translation" class="panel" role="region" aria-label="Translation" tabindex="0">
    for one in translated.lines row_height 20 {
      <span
        class="line"
        class.held={one.is_held()}
        class.flagged={one.is_flagged()}
        data-number={one.number}
      >
        <Marked pieces={one.pieces()}/>
        if one.number < translated.lines.size { "\n" }
      </span>
    }
  </pre>
}
