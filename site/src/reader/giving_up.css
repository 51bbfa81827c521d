#giving-up { display: grid; justify-items: center; margin: 0 }
.reasons { display: grid; gap: .5rem }
