pub view Explanation() {
  <footer aria-label="How it works">
    <div>
      <h2>"One scale"</h2>
      <p>
        "For a number, the worst option still in the running gets 0 and the best gets 100, unless "
        "you widen the scale. One star or a no is 0, and five stars or a yes is 100. A score is the "
        "weighted average."
      </p>
    </div>
    <div>
      <h2>"Reading a track"</h2>
      <p>
        "When a weight moves, the unlocked ones make up the difference in proportion. The numbers "
        "under a track mark where the result tips. Stripes are a tie, and hatching is out of reach "
        "because of a lock."
      </p>
    </div>
    <div>
      <h2>"What would it take?"</h2>
      <p>
        "A note under an entry is the nearest amount at which its option would win, or the winner "
        "would lose, if nothing else changed. It looks as far as twice the largest number that "
        "counts there. Press one to try it out. That isn't saved unless you keep it."
      </p>
    </div>
    <div>
      <h2>"It stays with you"</h2>
      <p>
        "Your decisions are saved in this browser, and aren't sent anywhere. To get a second opinion, "
        "share a link, and see whether someone else's weights pick the same winner."
      </p>
    </div>
  </footer>
}
