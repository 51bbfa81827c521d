strong { white-space: normal; overflow-wrap: anywhere }
.figures { display: grid }
