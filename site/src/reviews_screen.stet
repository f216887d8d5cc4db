// A show's reviews, as a wall of cuttings.
import calls
import icons { Icon }
import widgets/dialog
import widgets/menus
import ../../share/edinburgh
import ../../src/reviews { Cutting }
import ./layout { Empty }
import ./review_forms { EditReviewDialog }
import ./show_layout { ShowLayout }
import ./wording

view ReviewsScreen(show_id: Text) at "/shows/{show_id}/reviews" in ShowLayout {
  live cuttings = await Server.reviews.for_show(show_id)

  if @cuttings.is_empty() {
    <Empty title="No reviews yet">
      <p>"When one comes out, record it from the critic's booking."</p>
    </Empty>
  }
  <div class="cuttings">
    for cutting in @cuttings key cutting.card.id { <CuttingCard cutting={cutting}/> }
  </div>
}

view CuttingCard(cutting: Cutting) {
  live review = cutting.review

  <article class="card stack cutting">
    <div class="row">
      if @review.stars is some(stars) {
        <span class="stars" role="img" aria-label={stars.with_noun("star", "stars")}>
          {"★".repeat(stars)}
        </span>
      } else {
        <span class="muted">"No rating"</span>
      }
      if cutting.card.may_chase { <CuttingMenu cutting={cutting}/> }
    </div>
    if not @review.quote.is_blank() { <blockquote>"“{@review.quote}”"</blockquote> }
    <div class="source">
      <h3>
        <a href="/critics/{cutting.card.id}">
          {wording.joined([cutting.card.name, cutting.card.outlet])}
        </a>
      </h3>
      <small class="muted">
        "Out {edinburgh.day_text(@review.published)}, with {wording.performances(cutting.left)} left to sell"
      </small>
      if not @review.link.is_empty() and safe_href(@review.link) is some(link) {
        <a href={link} target="_blank" rel="noreferrer">"Read the review"</a>
      }
    </div>
  </article>
}

view CuttingMenu(cutting: Cutting) {
  live name = cutting.card.name
  live decision = calls.deciding_on(cutting.standing)
  var is_editing = false

  action remove() {
    skip if running

    question = "Remove {@name}'s review?"
    detail = if cutting.returns_to_booking {
      "They'll go back to the bookings, as a review that's awaited."
    } else {
      "They'll go back on the call list."
    }

    if await dialog.confirm(question, detail, accept: "Remove it", is_destructive: true) {
      await Server.reviews.remove(@decision.seen)
    }
  }

  <menus.Menu aria-label="More for {@name}" class="ghost icon small end">
    view label() { <Icon name={icons.ellipsis}/> }
    <menus.MenuItem on.click={@is_editing = true}>"Edit"</menus.MenuItem>
    <menus.MenuItem on.click={remove()}>"Remove"</menus.MenuItem>
  </menus.Menu>
  if @is_editing {
    <EditReviewDialog cutting={cutting} on.close={@is_editing = false}/>
  }
}
