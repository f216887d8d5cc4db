// Goes around a show's screens.
import router
import ../../src/account
import ../../src/shows
import ./layout { EditButton, Shell }
import ./show_forms { EditShowDialog }
import ./wording

pub view ShowLayout(show_id: Text, children: view()) at "/shows/{show_id}" in Shell {
  live me = await Server.account.me()
  live show = await Server.shows.one(show_id)
  var is_editing = false

  <title>{@show.details.title}</title>
  <header>
    <hgroup>
      <h1>{@show.details.title}</h1>
      <p>{wording.billing(@show)}</p>
    </hgroup>
    if @me.is_publicist {
      <EditButton label="Edit show" on.click={@is_editing = true}/>
    }
  </header>
  <nav class="sections" aria-label="This show">
    <SectionLink to="/shows/{show_id}" label="Call list" count={@show.worth_chasing}/>
    <SectionLink to="/shows/{show_id}/bookings" label="Bookings" count={@show.booked}/>
    <SectionLink to="/shows/{show_id}/reviews" label="Reviews" count={@show.reviews}/>
    <SectionLink
      to="/shows/{show_id}/performances"
      label="Performances"
      count={@show.performances_left}
    />
  </nav>
  children()
  if @is_editing {
    <EditShowDialog id={show_id} details={@show.details} on.close={@is_editing = false}/>
  }
}

view SectionLink(to: Href, label: Str, count: Int) {
  live is_current = "/{router.segments().join("/")}" == "{to}"

  <a href={to} aria-label={label} aria-current={if @is_current { "page" }}>
    {label}
    <span class="badge wide-only">"{count}"</span>
  </a>
}
