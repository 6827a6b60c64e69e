import ../game
import ../rules/levels { round_count }

pub view TopBar() {
  <header>
    if game.screen is :flock | :replay { <Progress/> }
  </header>
}

view Progress() {
  <p class="progress">
    <span>"Round {game.evening.index + 1} of {round_count}"</span>
    <span>"{game.evening.round.dot_count} dots"</span>
    <strong>{game.evening.stars().with_noun("star", "stars")}</strong>
  </p>
}
