// The first screen, which has a card for each show.
import icons { Icon }
import router
import ../../src/account
import ../../src/sample
import ../../src/shows { Overview }
import ./layout { Empty, Shell }
import ./show_forms { NewShowDialog }
import ./wording

view ShowsScreen() at "/" in Shell {
  live me = await Server.account.me()
  live overviews = await Server.shows.list()
  var is_adding = false

  <title>"Shows"</title>
  <header>
    <h1>"Shows"</h1>
    if @me.is_publicist {
      <button class="primary" on.click={@is_adding = true}>
        <Icon name={icons.plus}/>
        "Add a show"
      </button>
    }
  </header>
  if @overviews.is_empty() {
    <Empty title="No shows yet">
      if @me.is_publicist {
        <p>"Add a show and its performances, and then the critics that you'd like to see it."</p>
        <button
          on.click={
            id = await Server.sample.load()
            router.push("/shows/{id}")
          }
        >
          "Try it with a sample show"
        </button>
      } else {
        <p>"They'll be here once your publicist has added them."</p>
      }
    </Empty>
  }
  <div class="show-cards">
    for overview in @overviews { <ShowCard overview={overview}/> }
  </div>
  if @is_adding { <NewShowDialog on.close={@is_adding = false}/> }
}

view ShowCard(overview: Overview) {
  <article class="card stack show-card">
    <hgroup>
      <h2><a href="/shows/{overview.id}">{overview.details.title}</a></h2>
      <p>{wording.billing(overview.details)}</p>
    </hgroup>
  </article>
}
