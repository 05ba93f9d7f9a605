// The page for a link whose code isn't a puzzle.

pub view DamagedLink() {
  <main class="flow narrow">
    <h1>"This link's puzzle can't be read"</h1>
    <p>
      "Part of the link may have been lost when it was copied. Ask your friend to send it again."
    </p>
    <p><a class="button primary" href="#">"Go to the bench"</a></p>
  </main>
}
