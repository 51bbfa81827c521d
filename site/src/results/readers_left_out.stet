// Says how many returning readers a round's figures leave out.
pub view ReadersLeftOut(count: Int) {
  if count > 0 {
    <p class="muted">
      "{count.with_noun("returning reader is", "returning readers are")} left out, having read another round first."
    </p>
  }
}
