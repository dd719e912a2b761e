import router
import ./keys
import ./manual/release { Release }
import ./search/index { Index }
import ./search/query { Query }
import ./search/reach
import ./search/search
import ./search/spelling
import ./sprig/sprig { handbook }
import ./views/elsewhere { ElsewhereList }
import ./views/home { Home }
import ./views/masthead { Masthead }
import ./views/reader { Reader }
import ./views/results { ResultList }

live sprig_index = Index(handbook)

// The query and the release are in the address, so a link shows others the same results.
view Page(
  edit q: Text = "",
  edit release: Release = :v3,
  section: Text = "",
  as_of: Release? = none,
) at "/" {
  live found = search.search(@sprig_index, @q, @release)

  <title>"Sprig {@release.number} · Search the Right Manual"</title>
  <div class="page" on.keydown={keys.press(event)}>
    <Masthead
      text={edit @q}
      release={@release}
      found={if @q.is_blank() { [] } else { @found.sizes() }}
      on.pick={@release = value}
    />
    <main class="frame">
      if @q.is_blank() {
        <Home
          manual={handbook}
          release={@release}
          on.search={router.push("/?q={value}&release={@release.name}")}
        />
      } else {
        <div class="with-margin">
          <ResultList
            results={@found}
            release={@release}
            suggestion={spelling.suggest(@sprig_index, @q)}
            on.search={
              @q = value
              Window.focus("query")
            }
          />
          <ElsewhereList misses={reach.misses(@found.reaches, @release)} release={@release}/>
        </div>
      }
    </main>
    if handbook.sections.first_where(other => other.id == section) is some(open) {
      <Reader
        key={open.id}
        section={open}
        asked={Query(@sprig_index, @q)}
        release={@release}
        as_of={as_of else @release}
        on.close={router.return_to("/?q={@q}&release={@release.name}")}
      />
    }
  </div>
}
