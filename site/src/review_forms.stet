// The dialogs that record a review and edit one.
import calls { Seen }
import editing { Draft }
import widgets/dialog
import widgets/toasts
import ../../share/edinburgh
import ../../src/invitations { Standing }
import ../../src/reviews { Cutting, FirstStep, Played }
import ../../src/state { Review }
import ./errands { Topic }
import ./layout { Field, FormButtons }

pub view NewReviewDialog(name: Str, topic: Topic, seen: Seen<Standing>, on.close) {
  live played = Server.reviews.played(seen.value.show_id)
  live first_steps = Server.reviews.first_steps(seen.value.critic_id, seen.value.show_id)

  <dialog.Dialog aria-label="New review" class="roomy" on.close={on.close()}>
    <h2>"{name}'s review{topic.title_after("of")}"</h2>
    if @played is some(played) and @first_steps is some(steps) {
      if played.starts.is_empty() {
        <p>"There hasn't been a performance to review yet."</p>
        <CancelFooter on.cancel={on.close()}/>
      } else if played.starts.all(starts => steps.any(step => step.starts == starts)) {
        // No choice of performance would go through.
        <DoFirst step={steps[0]} on.cancel={on.close()}/>
      } else {
        <NewReviewForm seen={seen} played={played} first_steps={steps} on.close={on.close()}/>
      }
    } else {
      <CancelFooter on.cancel={on.close()}/>
    }
  </dialog.Dialog>
}

view DoFirst(step: FirstStep, on.cancel) {
  <p class="alert" role="alert">{step.text}</p>
  <CancelFooter on.cancel={on.cancel()}/>
}

view CancelFooter(on.cancel) {
  <footer><button type="button" on.click={on.cancel()}>"Cancel"</button></footer>
}

view NewReviewForm(seen: Seen<Standing>, played: Played, first_steps: [FirstStep], on.close) {
  var draft = Draft<Review>.blank().preset((edit new) => new.published.set(played.today))

  // An option's value can be a number, but not a Moment.
  var starts_ms = likeliest(seen.value, played.starts).ms()

  <form
    edits={edit @draft}
    key={seen.value.critic_id}
    on.submit={
      await Server.reviews.record(seen, Moment.from_ms(@starts_ms), form)
      toasts.show("The review has been recorded.", kind: :success)
      await on.close()
    }
  >
    <label>
      "Performance they saw"
      <select value={edit @starts_ms}>
        for starts in played.starts key starts {
          <option value={starts.ms()}>{edinburgh.moment_text(starts)}</option>
        }
      </select>
    </label>
    if first_steps.first_where(it => it.starts.ms() == @starts_ms) is some(step) {
      <DoFirst step={step} on.cancel={on.close()}/>
    } else {
      <ReviewFields review={edit @draft}/>
      <FormButtons submit="Record review" on.cancel={on.close()}/>
    }
  </form>
}

// The performance that they were booked for if it has been played, and otherwise the latest.
fn likeliest(standing: Standing, played: [Moment]) -> Moment {
  if standing.stage is :booked(starts) | :missed(starts) and played.has(starts) { return starts }
  played.last() else panic("the form is only drawn once there has been a performance")
}

pub view EditReviewDialog(cutting: Cutting, on.close) {
  var draft = Draft.of(cutting.review)

  <dialog.Dialog aria-label="Edit review" class="roomy" on.close={on.close()}>
    <h2>"{cutting.card.name}'s review"</h2>
    <form
      edits={edit @draft}
      key={cutting.card.id}
      on.submit={
        await Server.reviews.update(cutting.card.id, cutting.standing.show_id, form)
        await on.close()
      }
    >
      <ReviewFields review={edit @draft}/>
      <FormButtons submit="Save" on.cancel={on.close()}/>
    </form>
  </dialog.Dialog>
}

view ReviewFields(edit review: Draft<Review>) {
  <div class="fields">
    <Field label="Published on" type="date" value={edit @review.published} required/>
    <label>
      "Stars"
      <select value={edit @review.stars}>
        <option value="">"No rating"</option>
        for stars in reverse 1..=5 { <option value={stars}>{"★".repeat(stars)}</option> }
      </select>
    </label>
  </div>
  <div><label>"Best quote" <textarea value={edit @review.quote}></textarea></label></div>
  <Field label="Link" type="url" placeholder="https://" value={edit @review.link}/>
}
