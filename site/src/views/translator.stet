// The tab in which someone's settings file or script is translated to their release.
import icons { Icon }
import extra/code_view
import widgets/toasts
import ../manual/manual { Manual }
import ../manual/release { Release }
import ../sprig/names
import ../translate/meaning { Job }
import ../translate/translation { Translation }
import ./marked { Marked }
import ./report_list { ReportList }

const example = """
  # Tuned in May
  dryLevel = 35
  pumpMinutes = 10  # big beds
  cooling_setpoint = 24
  lampHours = 4
  SMSGatewayURL = example
  """

// These outlast the view, which goes during a search. The text may hold passwords, so it's kept
// nowhere else.
var text = ""
var written_for: Release? = none

pub view Translator(manual: Manual, release: Release) {
  live job = Job {
    features: manual.features,
    beds_since: names.beds_since,
    written_for: @written_for,
    release,
  }

  live translated = translation.translate(@text, @job)

  <div id="translator">
    <div class="sides">
      <section>
        <div class="bar">
          <h2>"Your text"</h2>
          <label>
            "Written for"
            <select
              value={@written_for?.name else ""}
              on.change={@written_for = Release.from_name(value)}
            >
              <option value="">"Not sure"</option>
              for choice in Release.all { <option value={choice.name}>{choice.number}</option> }
            </select>
          </label>
        </div>
        <div class="source">
          <code_view.CodeField
            id="source"
            aria-label="Settings or script"
            autocomplete="off"
            spellcheck="false"
            value={edit @text}
          />
        </div>
      </section>
      <section>
        <div class="bar">
          <h2>"For Sprig {release.number}"</h2>
          if not @text.is_empty() and @translated is some(done) {
            <button on.click={await copy_out(done.output())}>
              <Icon name={icons.clipboard_copy}/>"Copy"
            </button>
          }
        </div>
        if @text.is_empty() {
          <div class="empty">
            <p>
              "Paste a settings file or a script from any release. It isn’t stored or sent anywhere."
            </p>
            <button
              on.click={
                @text = example
                Window.focus("source")
              }
            >
              "Try an example"
            </button>
          </div>
        } else if @translated is some(done) {
          <Output translated={done}/>
        } else {
          <p class="alert danger" role="alert">
            "That’s too long to translate. The limit is {translation.most_characters.with_commas()} characters."
          </p>
        }
      </section>
    </div>
    if not @text.is_empty() and @translated is some(done) {
      <ReportList lines={done.lines} manual={manual} job={@job}/>
    }
    <toasts.ToastList/>
  </div>
}

fn copy_out(output: Text) {
  if await Clipboard.write(output) {
    toasts.show("Copied.", kind: :success)
  } else {
    toasts.show("This browser wouldn’t copy it. Select the text, and copy that.", kind: :error)
  }
}

// The style sheet draws the line numbers, so that what's selected here is the text alone.
view Output(translated: Translation) {
  <pre id="translation" class="panel" role="region" aria-label="Translation" tabindex="0">
    for one in translated.lines row_height 20 {
      <span
        class="line"
        class.held={one.is_held()}
        class.flagged={one.is_flagged()}
        data-number={one.number}
      >
        <Marked pieces={one.pieces()}/>
        if one.number < translated.lines.size { "\n" }
      </span>
    }
  </pre>
}
