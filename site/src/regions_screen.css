/* The note has a line of its own, so that a phone shows all of it. */
li:has(> .still-booked) { flex-wrap: wrap; row-gap: 0 }
.still-booked { display: grid; flex-basis: 100%; margin: 0 }
