// The review in words: a card for each finding, and one for each spell that's over its share.
import ../office
import ../rules/episodes { Side }
import ../rules/findings { Finding }
import ../rules/lapses { Lapse }
import ../rules/pairing { Group }
import ../rules/review { Item, Review }
import ../rules/shift { Shift }
import ../rules/spells { Spell }
import ../rules/weather { Element }
import ../wording {
  capitalized, finding_text, lapse_text, source_text, span_text, spell_text, uncovered_text,
}
import ./episode_menu { EpisodeMenu }

pub view FindingsPanel(shift: Shift) {
  live uncovered = uncovered_text(shift)

  <section class="panel findings" aria-label="Findings">
    <header>
      <h2>"Findings"</h2>
      if not shift.decisions.is_empty() {
        <button class="ghost small" on.click={office.change_shift(it => it.decisions.clear())}>
          "Reset pairings"
        </button>
      }
    </header>
    if @uncovered is some(reason) { <p class="hint coverage">{reason}</p> }
    if shift.series.is_empty() {
      <p class="nothing">"Enter the forecast, and its review appears here."</p>
    } else if office.reviews.all(review => review.findings.is_empty()) {
      <p class="nothing">
        if shift.logbook.entries.is_empty() {
          "Enter the observations, and the review appears here."
        } else if @uncovered is not none {
          "In the hours that were reviewed, no bad weather was forecast, and none was observed."
        } else {
          "No bad weather was forecast, and none was observed."
        }
      </p>
    }
    <ul tabindex="-1">
      for review in office.reviews key review.element {
        for item in review.in_order() key key_of(item) {
          match item {
            :finding(finding) => <FindingCard finding={finding} review={review}/>
            :lapse(lapse) => <LapseCard lapse={lapse} element={review.element}/>
          }
        }
        for i, spell in review.spells key i {
          if spell.standing != :allowed {
            <SpellCard shift={shift} spell={spell} element={review.element}/>
          }
        }
      }
    </ul>
  </section>
}

// A finding keeps its card, and any menu that's open in it, for as long as it has the same
// episodes.
fn key_of(item: Item) -> (Group?, Lapse?) {
  match item {
    :finding(finding) => (finding.group, none)
    :lapse(lapse) => (none, lapse)
  }
}

view FindingCard(finding: Finding, review: Review) {
  live links = review.links.filter(link => finding.group.touches(link))

  <li class="finding tone-{finding.verdict.name}">
    <header>
      <h3><span class="verdict">{finding.verdict.label}</span> " {review.element.label}"</h3>
      if review.is_adjusted(finding) { <small class="adjusted">"Adjusted"</small> }
      if not @links.is_empty() {
        <button
          class="link"
          aria-label="Unpair {review.element.label.lower_ascii()} {span_text(finding.span())}"
          on.click={office.set_paired(review.element, @links, false)}
        >
          "Unpair"
        </button>
      }
    </header>
    <p>{finding_text(finding, review)}</p>
    <div class="episodes">
      for side in Side.all {
        for span in finding.group.spans(side) key span.from {
          <EpisodeMenu review={review} side={side} span={span} class="chip side-{side.name}">
            "{side.label} {span_text(span)}"
          </EpisodeMenu>
        }
      }
    </div>
  </li>
}

view LapseCard(lapse: Lapse, element: Element) {
  <li class="finding tone-{lapse.verdict().name}">
    <h3><span class="verdict">{lapse.verdict().label}</span> " {element.label}"</h3>
    <p>{lapse_text(lapse)}</p>
    <div class="episodes"><span class="chip">"Within a pair, {span_text(lapse.span)}"</span></div>
  </li>
}

view SpellCard(shift: Shift, spell: Spell, element: Element) {
  <li class="finding tone-{spell.standing.name}">
    <h3><span class="verdict">"Spell {spell.standing.label}"</span> " {element.label}"</h3>
    <p>{spell_text(spell, office.standards.spell_share)}</p>
    <div class="episodes">
      <span class="chip">"Temporary {span_text(spell.span)}"</span>
      if source_text(spell, shift) is some(name) { <span class="chip">{capitalized(name)}</span> }
    </div>
  </li>
}
