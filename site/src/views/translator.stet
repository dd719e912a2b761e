// The tab in which someone's settings file or script is translated to their release.
import icons { Icon }
import extra/code_view
import widgets/toasts
import ../manual/manual { Manual }
import ../manual/release { Release }
import ../sprig/names
import ../translate/editor { Editor, Notice }
import ../translate/meaning { Job }
import ../translate/translation { Translation }
import ../translate/typing { Direction }
import ./marked { Marked }
import ./report_list { ReportList }

const example = """
  # Tuned in May
  dryLevel = 35
  pumpMinutes = 10  # big beds
  cooling_setpoint = 24
  lampHours = 4
  SMSGatewayURL = example
  """

// This outlasts the view, which goes during a search. The text may hold passwords, so it's kept
// nowhere else.
var editor = Editor()

// The translation goes by these, so that no other change to the editor has it worked out again.
live text = @editor.draft.text
live written_for = @editor.draft.written_for

pub fn note_new_release() { @editor.end_undo_and_notice() }

// This takes the place of the browser's Ctrl+Z and redo, which the box refuses.
pub fn step(direction: Direction) {
  caret = @editor.step(direction) else return
  Window.focus("source")
  Window.place_caret("source", @text[..caret])
}

fn accept_changes(translated: Translation, job: Job) {
  if @editor.accept(translated, job) { Window.focus("undo") }
}

fn undo_acceptance() {
  @editor.undo_acceptance()
  Window.focus("accept")
}

fn show_example() {
  @editor.show_example(example)
  Window.focus("source")
}

pub view Translator(manual: Manual, release: Release) {
  live job = Job {
    features: manual.features,
    beds_since: names.beds_since,
    written_for: @written_for,
    release,
  }

  live translated = translation.translate(@text, @job)

  <div id="translator">
    <div class="sides">
      <section>
        <div class="bar">
          <h2>"Your text"</h2>
          <label>
            "Written for"
            <select
              value={@written_for?.name else ""}
              on.change={@editor.choose_written_for(Release.from_name(value))}
            >
              <option value="">"Not sure"</option>
              for choice in Release.all { <option value={choice.name}>{choice.number}</option> }
            </select>
          </label>
        </div>
        <div class="source">
          <code_view.CodeField
            id="source"
            aria-label="Settings or script"
            autocomplete="off"
            spellcheck="false"
            value={edit @editor.draft.text}
            on.input={@editor.note_edit()}
            on.beforeinput={if event.input_type.starts_with("history") { event.prevent_default() }}
          />
        </div>
        if @editor.notice is some(notice) and notice is :lapsed(_) { <NoticeText notice={notice}/> }
      </section>
      <section>
        <div class="bar">
          <h2>"For Sprig {release.number}"</h2>
          if not @text.is_empty() and @translated is some(done) {
            <button on.click={await copy_out(done.output())}>
              <Icon name={icons.clipboard_copy}/>"Copy"
            </button>
          }
        </div>
        if @text.is_empty() {
          <div class="empty">
            <p>
              "Paste a settings file or a script from any release. It isn’t stored or sent anywhere."
            </p>
            <button on.click={show_example()}>"Try an example"</button>
          </div>
        } else if @translated is some(done) {
          <Output translated={done}/>
        } else {
          <p class="alert danger" role="alert">
            "That’s too long to translate. The limit is {translation.most_characters.with_commas()} characters."
          </p>
        }
      </section>
    </div>
    if not @text.is_empty() and @translated is some(done) {
      <ReportList lines={done.lines} manual={manual} job={@job}>
        if done.lines.any(one => one.is_changed()) {
          <button id="accept" class="primary" on.click={accept_changes(done, @job)}>
            <Icon name={icons.check}/>"Accept changes"
          </button>
        }
        if @editor.offers_undo() {
          <button id="undo" on.click={undo_acceptance()}><Icon name={icons.undo_2}/>"Undo"</button>
        }
        if @editor.notice is some(notice) and notice is not :lapsed(_) {
          <NoticeText notice={notice}/>
        }
      </ReportList>
    }
    <toasts.ToastList/>
  </div>
}

view NoticeText(notice: Notice) {
  <p class="notice alert {if notice is :too_long { "danger" } else { "warning" }}" role="alert">
    <span>
      match notice {
        :too_long => "Nothing was changed, since your text would have been too long. The limit is {translation.most_characters.with_commas()} characters."
        :moved(name, release) => {
          "“Written for” is now {release.number}, so that the accepted "
          <code>{name}</code>
          " keeps its meaning."
        }
        :left(name, numbers) => {
          "Line {numbers[0].with_commas()} "
          if numbers.size == 1 {
            "wasn’t"
          } else {
            "and {(numbers.size - 1).with_noun("other", "others")} weren’t"
          }
          " accepted, since a new " <code>{name}</code>
          " would be confused with the one on a held line. Mend the held line first."
        }
        :lapsed(release) => {
          "“Written for” is now “Not sure”, since you’ve edited the text. "
          "The page chose {release.number} only for what you accepted."
        }
      }
    </span>
  </p>
}

fn copy_out(output: Text) {
  if await Clipboard.write(output) {
    toasts.show("Copied.", kind: :success)
  } else {
    toasts.show("This browser wouldn’t copy it. Select the text, and copy that.", kind: :error)
  }
}

// The style sheet draws the line numbers, so that what's selected here is the text alone.
view Output(translated: Translation) {
  <pre id="translation" class="panel" role="region" aria-label="Translation" tabindex="0">
    for one in translated.lines row_height 20 {
      <span
        class="line"
        class.held={one.is_held()}
        class.flagged={one.is_flagged()}
        data-number={one.number}
      >
        <Marked pieces={one.pieces()}/>
        if one.number < translated.lines.size { "\n" }
      </span>
    }
  </pre>
}
