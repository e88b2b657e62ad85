// The review in words: a card for each finding, and one for each spell that's flagged.
import ../office
import ../rules/episodes { Side }
import ../rules/findings { Finding }
import ../rules/review { Review }
import ../rules/shift { Shift }
import ../rules/spells { Spell }
import ../rules/weather { Element }
import ../wording { finding_text, span_text, spell_text }

pub view FindingsPanel(shift: Shift) {
  <section class="panel findings" aria-label="Findings">
    <header><h2>"Findings"</h2></header>
    if shift.forecast is none {
      <p class="nothing">"Enter the forecast, and its review appears here."</p>
    } else if office.reviews.all(review => review.findings.is_empty()) {
      <p class="nothing">
        if shift.logbook.entries.is_empty() {
          "Enter the observations, and the review appears here."
        } else {
          "No bad weather was forecast, and none was observed."
        }
      </p>
    }
    <ul>
      for review in office.reviews key review.element {
        for finding in review.in_order() key finding.group {
          <FindingCard finding={finding} review={review}/>
        }
        for i, spell in review.spells key i {
          if spell.is_flagged { <SpellCard spell={spell} element={review.element}/> }
        }
      }
    </ul>
  </section>
}

view FindingCard(finding: Finding, review: Review) {
  <li class="finding tone-{finding.verdict.name}">
    <h3><span class="verdict">{finding.verdict.label}</span> " {review.element.label}"</h3>
    <p>{finding_text(finding, review)}</p>
    <div class="episodes">
      for side in Side.all {
        for span in finding.group.spans(side) key span.from {
          <span class="chip side-{side.name}">"{side.label} {span_text(span)}"</span>
        }
      }
    </div>
  </li>
}

view SpellCard(spell: Spell, element: Element) {
  <li class="finding tone-flagged">
    <h3><span class="verdict">"Spell flagged"</span> " {element.label}"</h3>
    <p>{spell_text(spell, office.standards.spell_share)}</p>
    <div class="episodes"><span class="chip">"Temporary {span_text(spell.span)}"</span></div>
  </li>
}
