// A button for one episode, whose menu pairs it with those on the other side, or unpairs it.
import widgets/menus
import ../office
import ../rules/clock { Span }
import ../rules/episodes { Side }
import ../rules/pairing { link_from }
import ../rules/review { Review }
import ../wording { span_text }

pub view EpisodeMenu(review: Review, side: Side, span: Span, children: view(), ...menus.Menu) {
  live other = side.opposite()
  live partners = review.episodes.spans(@other).list()

  <menus.Menu popup_label="Pair with" ...>
    view label() { children() }
    <p class="title" role="presentation">
      "Pair {side.label.lower_ascii()} {span_text(span)} with"
    </p>
    for partner in @partners key partner.from {
      link = link_from(side, span, partner)
      is_paired = review.links.has(link)
      <menus.CheckboxItem
        checked={is_paired}
        on.click={office.set_paired(review.element, [link], not is_paired)}
      >
        "{@other.label} {span_text(partner)}"
      </menus.CheckboxItem>
    }
    if @partners.is_empty() {
      <menus.MenuItem disabled>
        "No {@other.label.lower_ascii()} episode to pair with"
      </menus.MenuItem>
    }
  </menus.Menu>
}
