import icons { Icon }
import ../play/practicing
import ../play/screens
import ../play/showing { Showing }

pub view TopBar() {
  live can_be_ended = screens.showing?.can_be_ended else false

  <header class.practicing={@can_be_ended}>
    if screens.showing is some(showing) { <Progress showing={showing}/> }
    if @can_be_ended {
      <button class="small ghost" on.click={practicing.end()}>"End practice"</button>
    }
    <button class="small ghost" on.click={screens.open_guide()}>
      <Icon name={icons.book_open}/>"Field guide"
    </button>
  </header>
}

view Progress(showing: Showing) {
  <p class="progress">
    <span>{showing.label}</span>
    <span>"{showing.round.dot_count} dots"</span>
    <strong>{showing.score}</strong>
  </p>
}
