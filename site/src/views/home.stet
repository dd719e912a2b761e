// What the page shows while nothing is typed: searches to try, and the manual to browse.
import ../manual/contents
import ../manual/manual { Manual }
import ../manual/release { Release }
import ./contents_list { ContentsList }

// Each caption has to be true whichever release is chosen.
table Example | text: Str          | caption: Str {
  renamed     | "cooling_setpoint" | "A setting that has had five names"
  reused      | "sprig reset"      | "One name, two very different commands"
  newer       | "phone app"        | "A feature that older releases lack"
  plain       | "dripping valve"   | "Or just say what’s wrong"
}

pub view Home(manual: Manual, release: Release, on.search: Text) {
  <h2 class="eyebrow">"Try a search"</h2>
  <div class="examples">
    for example in Example.all {
      <button
        class="plain"
        aria-label="Search for {example.text}"
        on.click={on.search(example.text)}
      >
        <code>{example.text}</code>
        <small>{example.caption}</small>
      </button>
    }
  </div>
  <ContentsList chapters={contents.chapters_in(manual, release)} release={release}/>
}
