// The first screen, which has a card for each show.
import icons { Icon }
import router
import ../../src/account
import ../../src/sample
import ../../src/shows { Overview }
import ./layout { Empty, Shell }
import ./show_forms { NewShowDialog }
import ./wording

view ShowsScreen() at "/" in Shell {
  live me = await Server.account.me()
  live overviews = await Server.shows.list()
  var is_adding = false

  <title>"Shows"</title>
  <header>
    <h1>"Shows"</h1>
    if @me.is_publicist {
      <button class="primary" on.click={@is_adding = true}>
        <Icon name={icons.plus}/>
        "Add a show"
      </button>
    }
  </header>
  if @overviews.is_empty() {
    <Empty title="No shows yet">
      if @me.is_publicist {
        <p>"Add a show and its performances, and then the critics that you'd like to see it."</p>
        <button
          on.click={
            id = await Server.sample.load()
            router.push("/shows/{id}")
          }
        >
          "Try it with a sample show"
        </button>
      } else {
        <p>"They'll be here once your publicist has added them."</p>
      }
    </Empty>
  }
  <div class="show-cards">
    for overview in @overviews { <ShowCard show={overview}/> }
  </div>
  if @is_adding { <NewShowDialog on.close={@is_adding = false}/> }
}

view ShowCard(show: Overview) {
  <article class="card stack show-card">
    <hgroup>
      <h2><a href="/shows/{show.id}">{show.details.title}</a></h2>
      <p>{wording.billing(show)}</p>
    </hgroup>
    <dl class="figures">
      <div><dt>"Performances left"</dt><dd>"{show.performances_left}"</dd></div>
      <div><dt>"Worth chasing"</dt><dd>"{show.worth_chasing}"</dd></div>
      <div><dt>"Booked"</dt><dd>"{show.booked}"</dd></div>
      <div><dt>"Reviews"</dt><dd>"{show.reviews}"</dd></div>
    </dl>
    if show.to_be_told > 0 {
      <p class="alert danger">
        "{show.to_be_told.with_noun("critic", "critics")} to tell of a cancellation"
      </p>
    }
    if not show.next_calls.is_empty() {
      <h3>"Ring these first"</h3>
      <ol class="list">
        for call in show.next_calls {
          holder = wording.held_by(call.holder)
          <li>
            <div>{call.name}<small>{wording.joined([call.outlet, holder])}</small></div>
            <span class="badge primary">"{call.value} left to sell"</span>
          </li>
        }
      </ol>
    }
    <a class="button" href="/shows/{show.id}">"Open the call list"</a>
  </article>
}
