// A cloth cover for a book, in a color that its title always has.
pub view Cover(title: Str) {
  live hue = title.bytes.sum(byte => Int(byte) * 37) % 360

  <div class="cover" aria-hidden="true" style.background-color="hsl({@hue} 36% 30%)">
    <span>{title}</span>
  </div>
}
