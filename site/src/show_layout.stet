// Goes around a show's screens.
import icons { Icon }
import router
import ../../src/account
import ../../src/shows
import ./layout { Shell }
import ./show_forms { EditShowDialog }
import ./wording

pub view ShowLayout(show_id: Text, children: view()) at "/shows/{show_id}" in Shell {
  live me = await Server.account.me()
  live show = await Server.shows.one(show_id)
  live section = Text(router.segments().get(2) else "")
  var is_editing = false

  <title>{@show.details.title}</title>
  <header>
    <hgroup>
      <h1>{@show.details.title}</h1>
      <p>{wording.billing(@show.details)}</p>
    </hgroup>
    if @me.is_publicist {
      <button class="ghost" on.click={@is_editing = true}>
        <Icon name={icons.pencil}/>
        "Edit show"
      </button>
    }
  </header>
  <nav class="sections" aria-label="This show">
    <a href="/shows/{show_id}" aria-current={if @section == "" { "page" }}>
      "Call list"
    </a>
    <a href="/shows/{show_id}/bookings" aria-current={if @section == "bookings" { "page" }}>
      "Bookings"
    </a>
    <a href="/shows/{show_id}/reviews" aria-current={if @section == "reviews" { "page" }}>
      "Reviews"
    </a>
    <a href="/shows/{show_id}/performances" aria-current={if @section == "performances" { "page" }}>
      "Performances"
    </a>
  </nav>
  children()
  if @is_editing {
    <EditShowDialog id={show_id} details={@show.details} on.close={@is_editing = false}/>
  }
}
