// A critic's history, and the forms that add a note to it.
import widgets/dialog
import ../../share/edinburgh
import ../../src/critics { Card }
import ../../src/history { HistoryPage, Line }
import ./layout { Field, FormButtons }
import ./wording

const example = "Left a voicemail. Try again after two."

pub view History(card: Card, page: HistoryPage, is_newest: Bool) {
  <h2>"History"</h2>
  if card.may_chase { <NoteForm critic_id={card.id}/> }
  if page.lines.is_empty() { <p class="muted">"Nobody has been in touch yet."</p> }
  <ul class="list history">
    for line in page.lines {
      <li>
        <div><p class.note={line.is_note}>{line.text}</p><small>{signature(line)}</small></div>
      </li>
    }
  </ul>
  <div class="row">
    if not is_newest { <a href="/critics/{card.id}">"Newest"</a> }
    if page.next is some(next) {
      <a class="end" href="/critics/{card.id}?before={next}">"Older"</a>
    }
  </div>
}

view NoteForm(critic_id: Str) {
  <form
    class="row"
    on.submit={
      await Server.history.add_note(critic_id, form)
      form.reset()
    }
  >
    <div>
      <input name="text" aria-label="Note" placeholder={example} required autocomplete="off"/>
    </div>
    <button>"Add note"</button>
  </form>
}

pub view NoteDialog(card: Card, on.close) {
  <dialog.Dialog aria-label="New note" on.close={on.close()}>
    <h2>"How did it go with {card.name}?"</h2>
    <form
      on.submit={
        await Server.history.add_note(card.id, form)
        await on.close()
      }
    >
      <Field label="Note" name="text" placeholder={example} required autofocus autocomplete="off"/>
      <FormButtons submit="Add note" on.cancel={on.close()}/>
    </form>
  </dialog.Dialog>
}

pub view LatestNote(line: Line) {
  <p class="latest-note">
    <span class="note">{line.text}</span> " " <small class="muted">{signature(line)}</small>
  </p>
}

fn signature(line: Line) -> Text {
  wording.joined([line.author, edinburgh.moment_text(line.at)])
}
