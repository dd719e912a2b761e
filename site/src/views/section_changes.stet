// What a release did to a section, word by word.
import extra/diff_view
import extra/prose_diff { Paragraph }
import ../manual/section { Block, BlockKind, Edition, Section, Wording }

pub view SectionChanges(section: Section, edition: Edition) {
  first = edition.run.first

  <div id="section-changes">
    if section.editions.last_where(other => other.run.last.is_before(first)) is some(earlier) {
      <details>
        <summary>"What changed from {earlier.run.last.number} to {first.number}"</summary>
        <diff_view.Prose
          before={paragraphs_of(earlier.wording)}
          after={paragraphs_of(edition.wording)}
          whole_text
        />
      </details>
    } else if section.never_changed() {
      <p class="muted">"This section is the same in all six releases."</p>
    } else {
      <p class="muted">"This section first appeared in {first.number}."</p>
    }
  </div>
}

fn paragraphs_of(wording: Wording) -> List<Paragraph> {
  [paragraph(:heading(3), wording.heading)]
    + wording.body.map(block => paragraph(kind_of(block.kind), block))
}

fn paragraph(kind: prose_diff.Kind, block: Block) -> Paragraph {
  Paragraph { kind, spans: [prose_diff.Span { text: block.text }] }
}

table kind_of(kind: BlockKind) -> prose_diff.Kind {
  :paragraph => :paragraph
  :bullet    => :bullet(1)
  :example   => :code
}
