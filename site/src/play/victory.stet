// What takes the keypad's place once the game is won.

pub view Victory(on.restart) {
  <section class="panel verdict" role="status">
    <h2 class="success">"You solved it!"</h2>
    <p>"Every row, column and clue holds. Why not set one in return?"</p>
    <a class="button primary" href="#">"Set a puzzle of your own"</a>
    <button on.click={on.restart()}>"Play it again"</button>
  </section>
}
