// The full text of a section, with the search's matches marked.
import extra/code_view
import ../manual/section { Wording }
import ../search/highlight { Highlights }
import ./marked { Marked }

pub view SectionText(wording: Wording, highlights: Highlights) {
  <article id="section-text">
    <h2><Marked pieces={highlights.mark(wording.heading)}/></h2>
    for at, blocks in wording.body.chunks_by(block => block.kind) key at {
      match blocks[0].kind {
        :paragraph => for block in blocks key block.text {
          <p><Marked pieces={highlights.mark(block)}/></p>
        }
        :bullet => <ul>
          for block in blocks key block.text { <li><Marked pieces={highlights.mark(block)}/></li> }
        </ul>
        :example => for block in blocks key block.text {
          <code_view.Code text={block.text} title="Example" language="toml" line_numbers={false}/>
        }
      }
    }
  </article>
}
