// The top of the page, where the reader picks a release and types.
import icons { Icon }
import widgets/shortcuts
import ../manual/release { Release }
import ./release_picker { ReleasePicker }

pub view Masthead(edit text: Text, release: Release, found: [Int], on.pick: Release) {
  <header>
    <div class="frame">
      <hgroup>
        <p class="product"><Icon name={icons.sprout}/>"Sprig greenhouse controller"</p>
        <h1>"Search the " <em>"right"</em> " manual"</h1>
      </hgroup>
      <ReleasePicker chosen={release} found={found} on.pick={on.pick(value)}/>
      <div role="search" class="box">
        <Icon name={icons.search}/>
        <input
          id="query"
          type="search"
          aria-label="Search"
          placeholder="Search the manual for Sprig {release.number}"
          autocomplete="off"
          autocapitalize="off"
          spellcheck="false"
          autofocus
          value={edit @text}
        />
        <span class="wide-only hint"><shortcuts.KeyCaps keys="/"/></span>
        if not @text.is_empty() {
          <button
            class="ghost icon"
            aria-label="Clear"
            on.click={
              @text = ""
              Window.focus("query")
            }
          >
            <Icon name={icons.x}/>
          </button>
        }
      </div>
    </div>
  </header>
}
