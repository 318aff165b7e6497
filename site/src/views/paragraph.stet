// A numbered paragraph of the draft, and the citations that lead to it. The one that was last cited
// or edited is highlighted, along with its citations.
import ../state

var highlighted = ""

pub view Numbered(number: Str, children: view(), ...li) {
  <li
    id="paragraph-{number}"
    class="paragraph"
    class.highlighted={@highlighted == number}
    tabindex="-1"
    on.focusin={@highlighted = number}
    ...
  >
    <span class="paragraph-number">{number}</span>
    children()
  </li>
}

pub view Citation(number: Str) {
  fn follow() {
    @highlighted = number
    state.show_draft(true)
    Window.focus("paragraph-{number}")
  }

  <button class="plain citation" class.highlighted={@highlighted == number} on.click={follow()}>
    "§{number}"
  </button>
}
