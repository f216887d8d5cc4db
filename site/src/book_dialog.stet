// Chooses a critic's performance, with what each choice would leave to sell.
import calls { Seen }
import widgets/dialog
import widgets/toasts
import ../../share/edinburgh
import ../../src/invitations { Standing }
import ../../src/valuation { Chance }
import ./errands { Topic }

pub view BookDialog(name: Str, topic: Topic, chances: [Chance], seen: Seen<Standing>, on.close) {
  <dialog.Dialog aria-label="Choose a performance" class="roomy" on.close={on.close()}>
    <h2>"When is {name} coming{topic.title_after("to")}?"</h2>
    if chances.is_empty() {
      <p>"They can't attend any other performance. Have their dates changed?"</p>
    }
    <ul class="list chances">
      for chance in chances {
        when = edinburgh.moment_text(chance.starts)
        <li>
          <div>{when}<small>"Review expected {edinburgh.day_text(chance.review_day)}"</small></div>
          if chance.left > 0 {
            <span class="badge primary">"{chance.left} left to sell"</span>
          } else {
            <span class="badge">"Too late to sell any"</span>
          }
          <button
            class="small"
            aria-label="Book {when}"
            on.click={
              await Server.invitations.book(seen, chance.starts)
              toasts.show("{name} is booked for {when}.", kind: :success)
              await on.close()
            }
          >
            "Book"
          </button>
        </li>
      }
    </ul>
    <footer><button on.click={on.close()}>"Cancel"</button></footer>
  </dialog.Dialog>
}
