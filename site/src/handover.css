/* A name and an address need the dialog's whole width. */
label :global(input) { width: 100% }
