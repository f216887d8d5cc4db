// The dialogs that add a show and edit one.
import calls
import editing { Draft }
import router
import widgets/dialog
import ../../src/shows
import ../../src/state { ShowDetails }
import ./layout { DeleteButton, Field, FormButtons }

pub view NewShowDialog(on.close) {
  var draft = Draft<ShowDetails>.blank()

  <dialog.Dialog aria-label="New show" on.close={on.close()}>
    <h2>"New show"</h2>
    <form
      edits={edit @draft}
      key={1}
      on.submit={
        id = await Server.shows.add(form)
        router.push("/shows/{id}/performances")
      }
    >
      <ShowFields show={edit @draft}/>
      <FormButtons submit="Add show" on.cancel={on.close()}/>
    </form>
  </dialog.Dialog>
}

pub view EditShowDialog(id: Str, details: ShowDetails, on.close) {
  var draft = Draft.of(details)
  live decision = calls.deciding_on(Text(details.title))

  <dialog.Dialog aria-label="Edit show" on.close={on.close()}>
    <h2>"Edit show"</h2>
    <form
      edits={edit @draft}
      key={id}
      on.submit={
        await Server.shows.update(id, form)
        await on.close()
      }
    >
      <ShowFields show={edit @draft}/>
      <FormButtons submit="Save" on.cancel={on.close()}>
        <DeleteButton
          name={details.title}
          detail="Its performances will go too."
          on.delete={
            await Server.shows.delete(id, @decision.seen)
            router.replace("/")
          }
        />
      </FormButtons>
    </form>
  </dialog.Dialog>
}

view ShowFields(edit show: Draft<ShowDetails>) {
  <Field label="Title" value={edit @show.title} required autofocus/>
  <Field label="Venue" value={edit @show.venue}/>
  <Field label="Running time in minutes" inputmode="numeric" value={edit @show.minutes} required/>
}
