#giving-up button { justify-self: center }
.reasons { display: grid; gap: .5rem }
