.compare { max-width: 52rem }

/* This lines the button up with the fields, which have labels above them. */
.compare > button { justify-self: start; margin-top: 1.65rem }
.compare :global(input) { width: 100% }
