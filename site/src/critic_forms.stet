// The dialogs that add a critic, edit one, and change their dates.
import calls
import editing { Draft }
import router
import time { Date }
import widgets/dialog
import widgets/toasts
import ../../src/critics { Card, CriticDetails, Season }
import ../../src/state { Contact }
import ./day_picker { DayPicker }
import ./layout { DeleteButton, Field, FormButtons }

pub view NewCriticDialog(season: Season, on.close) {
  var draft = Draft<CriticDetails>.blank()

  <dialog.Dialog aria-label="New critic" class="roomy" on.close={on.close()}>
    <h2>"New critic"</h2>
    <form
      edits={edit @draft}
      key={1}
      on.submit={
        _ = await Server.critics.add(form)
        toasts.show("They're on the list.", kind: :success)
        await on.close()
      }
    >
      <CriticFields critic={edit @draft} season={season}/>
      <FormButtons submit="Add critic" on.cancel={on.close()}/>
    </form>
  </dialog.Dialog>
}

pub view EditCriticDialog(card: Card, season: Season, on.close) {
  var draft = Draft.of(details_of(card))
  live decision = calls.deciding_on(Text(card.name))

  <dialog.Dialog aria-label="Edit critic" class="roomy" on.close={on.close()}>
    <h2>"Edit critic"</h2>
    <form
      edits={edit @draft}
      key={card.id}
      on.submit={
        await Server.critics.update(card.id, form)
        await on.close()
      }
    >
      <CriticFields critic={edit @draft} season={season} saved_days={card.free_days}/>
      <FormButtons submit="Save" on.cancel={on.close()}>
        <DeleteButton
          name={card.name}
          detail="Their contact details and history will go too."
          on.delete={
            await Server.critics.delete(card.id, @decision.seen)
            router.replace("/critics")
          }
        />
      </FormButtons>
    </form>
  </dialog.Dialog>
}

pub view DatesDialog(card: Card, season: Season, on.close) {
  var draft = Draft.of(card.free_days)

  <dialog.Dialog aria-label="Their dates" class="roomy" on.close={on.close()}>
    <h2>{card.name}</h2>
    <form
      edits={edit @draft}
      key={card.id}
      on.submit={
        await Server.critics.set_dates(card.id, form)
        await on.close()
      }
    >
      <DayPicker days={edit @draft} season={season} saved={card.free_days}/>
      <FormButtons submit="Save dates" on.cancel={on.close()}/>
    </form>
  </dialog.Dialog>
}

view CriticFields(edit critic: Draft<CriticDetails>, season: Season, saved_days: [Date] = []) {
  <div class="fields">
    <Field label="Name" value={edit @critic.name} required autofocus autocomplete="off"/>
    <Field label="Outlet" value={edit @critic.outlet} autocomplete="off"/>
  </div>
  <div class="fields" data-never-store="">
    <Field label="Phone" type="tel" value={edit @critic.contact.phone} autocomplete="off"/>
    <Field label="Email" type="email" value={edit @critic.contact.email} autocomplete="off"/>
  </div>
  <Field
    label="Usual days to publish"
    inputmode="numeric"
    value={edit @critic.days_to_publish}
    required
  />
  <DayPicker days={edit @critic.free_days} season={season} saved={saved_days}/>
}

fn details_of(card: Card) -> CriticDetails {
  Card { name, outlet, days_to_publish, free_days, contact, .. } = card
  CriticDetails { name, outlet, days_to_publish, free_days, contact: contact else Contact {} }
}
