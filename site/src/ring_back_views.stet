// A critic's ring-back time.
import ../../share/edinburgh
import ../../src/critics { Card }

pub view RingBackBadge(card: Card, is_due: Bool = false) {
  if card.ring_back is some(at) {
    <span class="badge ring-back" class.warning={is_due}>"Ring back {edinburgh.moment_text(at)}"</span>
  }
}
