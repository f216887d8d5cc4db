// The publicist's list of accounts. For anyone else the query is refused.
import avatar { Avatar }
import widgets/dialog
import widgets/toasts
import ../../src/people { Person }
import ../../src/roles { Role }
import ./layout { Field, Shell }

view PeopleScreen() at "/people" in Shell {
  live everyone = await Server.people.list()

  <title>"Team"</title>
  <h1>"Team"</h1>
  <div class="columns" style.--column-width="20rem">
    <div class="wide">
      <ul class="list">
        for person in @everyone { <PersonRow person={person}/> }
      </ul>
    </div>
    <div><InviteForm/></div>
  </div>
}

view InviteForm() {
  <form
    class="card"
    on.submit={
      await Server.people.invite(form)
      form.reset()
      toasts.show("Their invitation is on its way.", kind: :success)
    }
  >
    <h2>"Invite someone"</h2>
    <Field label="Their name" name="name" required autocomplete="off"/>
    <Field label="Their email" name="email" type="email" required autocomplete="off"/>
    <label>
      "Their role"
      <select name="role">
        for role in Role.all key role { <option value={role}>{role.name}</option> }
      </select>
    </label>
    <p class="muted">"A publicist can demote or disable any other publicist, including you."</p>
    <button class="primary">"Invite"</button>
  </form>
}

view PersonRow(person: Person) {
  <li tabindex="-1">
    <Avatar name={person.name}/>
    <div>
      {person.name}
      <small>
        "{person.email} · {person.role.name}"
        if person.is_invited { " · invited" }
        if person.is_disabled { " · disabled" }
      </small>
    </div>
    if person.may_change { <PersonButtons person={person}/> }
  </li>
}

type Removal = disable | delete

view PersonButtons(person: Person) {
  var removal: Removal? = none

  for role in Role.all if role != person.role key role {
    <button
      class="small"
      aria-label="Make {person.email} {role.name}"
      on.click={await Server.people.set_role(person.id, role)}
    >
      "Make {role.name}"
    </button>
  }

  verb = if person.is_disabled { "Enable" } else { "Disable" }

  <button
    class="small"
    aria-label="{verb} {person.email}"
    on.click={
      if person.is_disabled {
        await Server.people.set_disabled(person.id, false)
      } else {
        @removal = :disable
      }
    }
  >
    {verb}
  </button>
  if person.is_invited {
    <button class="small" aria-label="Delete {person.email}" on.click={@removal = :delete}>
      "Delete"
    </button>
  }

  freed = "{person.critics_held.with_noun("critic", "critics")} will be freed"

  match @removal {
    none => {}
    some(:disable) => <Question
      title="Disable {person.name}?"
      detail="They won't be able to sign in, and {freed}. Enabling them won't give any back."
      accept="Disable them"
      on.accept={await Server.people.set_disabled(person.id, true)}
      on.close={@removal = none}
    />
    some(:delete) => <Question
      title="Delete {person.name}'s invitation?"
      detail="Their link will stop working, and {freed}."
      accept="Delete it"
      on.accept={await Server.people.withdraw(person.id)}
      on.close={@removal = none}
    />
  }
}

// Unlike dialog.confirm's, its words follow a critic who is taken or let go while it's open.
view Question(title: Str, detail: Str, accept: Str, on.accept, on.close) {
  <dialog.AlertDialog aria-label={title} on.close={on.close()}>
    <h2>{title}</h2>
    <form
      on.submit={
        await on.accept()
        await on.close()
      }
    >
      <p>{detail}</p>
      <footer>
        <button type="button" autofocus on.click={on.close()}>"Cancel"</button>
        <button class="danger">{accept}</button>
      </footer>
    </form>
  </dialog.AlertDialog>
}
