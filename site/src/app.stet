import router
import storage
import ./keys
import ./manual/release { Release }
import ./search/index { Index }
import ./search/query { Query }
import ./search/reach
import ./search/search
import ./search/spelling
import ./sprig/sprig { handbook }
import ./views/elsewhere { ElsewhereList }
import ./views/home { Home }
import ./views/masthead { Masthead }
import ./views/reader { Reader }
import ./views/results { ResultList }
import ./views/translator

live sprig_index = Index(handbook)

// A first visit starts in the middle, where there are both older and newer names to find.
live last_pick = storage.slot<Text>("release", "")
live own_release = Release.from_name(@last_pick.value) else :v3

// The query and the release are in the address, so a link shows others the same results.
view Page(
  edit q: Text = "",
  edit release: Release? = none,
  section: Text = "",
  as_of: Release? = none,
) at "/" {
  live chosen = @release else @own_release
  live found = search.search(@sprig_index, @q, @chosen)

  task put_release_in_address {
    run while @release is none

    @release = @own_release
  }

  // Only a pick is remembered. Following someone's link says nothing of what the reader runs.
  fn pick(picked: Release) {
    if picked != @chosen { translator.note_new_release() }
    @release = picked
    @last_pick.set(picked.name)
  }

  <title>"Sprig {@chosen.number} · Search the Right Manual"</title>
  <div class="page" on.keydown={keys.press(event)} on.beforeinput={keys.before_input(event)}>
    <Masthead
      text={edit @q}
      release={@chosen}
      found={if @q.is_blank() { [] } else { @found.sizes() }}
      on.pick={pick(value)}
    />
    <main class="frame">
      if @q.is_blank() {
        <Home
          manual={handbook}
          release={@chosen}
          on.search={router.push("/?q={value}&release={@chosen.name}")}
        />
      } else {
        <div class="with-margin">
          <ResultList
            manual={handbook}
            results={@found}
            release={@chosen}
            suggestion={spelling.suggest(@sprig_index, @q)}
            on.look_in={router.step("/?q={@q}&release={value.name}")}
            on.search={
              @q = value
              Window.focus("query")
            }
          />
          <ElsewhereList misses={reach.misses(@found.reaches, @chosen)} release={@chosen}/>
        </div>
      }
    </main>
    if handbook.find_section(section) is some(open) {
      <Reader
        key={open.id}
        section={open}
        asked={Query(@sprig_index, @q)}
        release={@chosen}
        as_of={as_of else @chosen}
        on.close={router.return_to("/?q={@q}&release={@chosen.name}")}
      />
    }
  </div>
}
