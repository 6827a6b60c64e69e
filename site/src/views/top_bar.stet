import icons { Icon }
import ../game
import ../rules/levels { round_count }
import ../words

pub view TopBar() {
  live is_watching = game.screen is :flock | :replay
  live is_practicing = @is_watching and game.practice is not none

  <header class.practicing={@is_practicing}>
    if @is_watching { <Progress/> }
    if @is_practicing {
      <button class="small ghost" on.click={game.end_practice()}>"End practice"</button>
    }
    <button class="small ghost" on.click={game.open_guide()}>
      <Icon name={icons.book_open}/>"Field guide"
    </button>
  </header>
}

view Progress() {
  <p class="progress">
    if game.practice is some(practice) {
      <span>"Practice"</span>
      <span>"{practice.round.dot_count} dots"</span>
      <strong>{words.score(practice.tally())}</strong>
    } else {
      <span>"Round {game.evening.index + 1} of {round_count}"</span>
      <span>"{game.evening.round.dot_count} dots"</span>
      <strong>{game.evening.stars().with_noun("star", "stars")}</strong>
    }
  </p>
}
