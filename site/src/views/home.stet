// What the page shows while nothing is typed: searches to try, the manual to browse, and the
// translator.
import widgets/tabs
import ../manual/contents
import ../manual/manual { Manual }
import ../manual/release { Release }
import ./contents_list { ContentsList }
import ./name_table { NameTable }
import ./translator { Translator }

type Listing = contents | names | translator

// Each caption has to be true whichever release is chosen.
table Example | text: Str          | caption: Str {
  renamed     | "cooling_setpoint" | "A setting that has had five names"
  reused      | "sprig reset"      | "One name, two different commands"
  newer       | "phone app"        | "A feature that older releases lack"
  plain       | "dripping valve"   | "Or just say what’s wrong"
}

pub view Home(manual: Manual, release: Release, on.search: Text) {
  var listing = Listing.contents

  <h2 class="eyebrow">"Try a search"</h2>
  <div class="examples">
    for example in Example.all {
      <button
        class="plain"
        aria-label="Search for {example.text}"
        on.click={on.search(example.text)}
      >
        <code>{example.text}</code>
        <small>{example.caption}</small>
      </button>
    }
  </div>
  <tabs.Tabs
    id="browse"
    class="tabs"
    aria-label="Browse"
    items={Listing.all}
    selected={@listing}
    on.select={@listing = value}
  >
    view label(item) {
      match item {
        :contents => "Contents of {release.number}"
        :names => "Every name in every release"
        :translator => "Translate settings or a script"
      }
    }
  </tabs.Tabs>
  <tabs.Panel id="browse" class="listing">
    match @listing {
      :contents => <ContentsList
        chapters={contents.chapters_in(manual, release)}
        release={release}
      />
      :names => <NameTable
        features={manual.features}
        release={release}
        on.search={on.search(value)}
      />
      :translator => <Translator manual={manual} release={release}/>
    }
  </tabs.Panel>
}
