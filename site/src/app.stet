import ./manual/release { Release }
import ./search/index { Index }
import ./search/search
import ./sprig/sprig { handbook }
import ./views/masthead { Masthead }
import ./views/results { ResultList }

live sprig_index = Index(handbook)

// The query and the release are in the address, so a link shows others the same results.
view Page(edit q: Text = "", edit release: Release = :v3) at "/" {
  live found = search.search(@sprig_index, @q, @release)

  <title>"Sprig {@release.number} · Search the Right Manual"</title>
  <div class="page">
    <Masthead text={edit @q} release={@release} on.pick={@release = value}/>
    <main class="frame">
      if not @q.is_blank() { <ResultList results={@found} release={@release}/> }
    </main>
  </div>
}
