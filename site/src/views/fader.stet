// The slider that goes from a bird's dots, at 0, to its feathers, at 100.
pub view Fader(edit percent: Int) {
  <div class="fader">
    "Dots"
    <input type="range" aria-label="Feathers" min="0" max="100" value={edit @percent}/>
    "Feathers"
  </div>
}
